// The pen in the person's hand: which tool it is, where it is, and what it has done.
import shading { Vec2 }
import extra/undo
import ./lab
import ./rules/designs { Design }
import ./rules/grid { Cell }
import ./rules/leg
import ./rules/pen { Arrow, Stroke, Tool }
import ./rules/vessels { Vessels }
import ./tour

pub var tool = Tool.draw(:vessel)
pub var cursor: Cell? = none
var stroke: Stroke? = none
var history = undo.History<Vessels>.new(200)

pub live is_down = @stroke is not none

// The keyboard can leave its pen down, with a change that isn't in the history yet.
live is_mid_change = @stroke is some(held) and held.vessels() != held.before
pub live can_undo = @is_mid_change or @history.can_undo()
pub live can_redo = not @is_mid_change and @history.can_redo()

// Whatever a person does next starts from a still pen.
fn take_over() {
  tour.stop()
  lift()
}

pub fn choose(chosen: Tool) {
  take_over()
  @tool = chosen
}

pub fn press(at: Vec2) {
  take_over()
  @cursor = pen.cell_under(at, @tool)
  begin_stroke()
}

fn begin_stroke() {
  start = @cursor else return
  tour.stop()
  @stroke = Stroke(@tool, lab.vessels(), start)
  show_stroke()
}

pub fn drag(at: Vec2) {
  if edit @stroke is some(held) { held.follow(at) }
  show_stroke()
}

// A pointer that's only passing over doesn't disturb a stroke that the keyboard is making.
pub fn hover(cell: Cell?) {
  if @stroke is none { @cursor = cell }
}

fn show_stroke() {
  held = @stroke else return
  @cursor = held.tip()
  lab.set_vessels(held.vessels())
}

// Each stroke that changed anything is one step to undo.
pub fn lift() {
  held = @stroke.take() else return
  if held.before != lab.vessels() { @history.record(held.before) }
}

// ## The keyboard

pub fn nudge(arrow: Arrow) {
  tour.stop()
  from = @cursor else {
    @cursor = leg.arteries[0]
    return
  }

  to = pen.next_cell(from, arrow) else return
  @cursor = to
  if edit @stroke is some(held) { held.reach(to) }
  show_stroke()
}

pub fn press_or_lift() {
  if @stroke is none { begin_stroke() } else { lift() }
}

// ## Whole layouts

pub fn load(design: Design) {
  change((edit past, edit drawn) => past.change(edit drawn, it => it = design.vessels()))
}

pub fn go_back() { change((edit past, edit drawn) => past.undo(edit drawn)) }

pub fn go_forward() { change((edit past, edit drawn) => past.redo(edit drawn)) }

fn change(step: fn(edit undo.History<Vessels>, edit Vessels)) {
  take_over()
  var drawn = lab.vessels()
  step(edit @history, edit drawn)
  lab.set_vessels(drawn)
}
