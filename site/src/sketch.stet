// The pen in the person's hand: which tool it is, where it is, and the stroke that it's making.
import shading { Vec2 }
import ./history
import ./keeping
import ./lab
import ./rules/grid { Cell }
import ./rules/leg
import ./rules/pen { Arrow, Stroke, Tool }

pub var tool = Tool.draw(:vessel)
pub var cursor: Cell? = none
var stroke: Stroke? = none

pub live is_down = @stroke is not none

// Whatever a person does next starts from a still pen.
pub fn take_over() {
  keeping.interrupt_tour()
  lift()
}

pub fn choose(chosen: Tool) {
  take_over()
  @tool = chosen
}

pub fn press(at: Vec2) {
  take_over()
  @cursor = pen.cell_under(at, @tool)
  begin_stroke()
}

fn begin_stroke() {
  start = @cursor else return
  keeping.interrupt_tour()
  @stroke = Stroke(@tool, lab.vessels(), start)
  show_stroke()
}

pub fn drag(at: Vec2) {
  if edit @stroke is some(held) { held.follow(at) }
  show_stroke()
}

// A pointer that's only passing over doesn't disturb a stroke that the keyboard is making.
pub fn hover(cell: Cell?) {
  if @stroke is none { @cursor = cell }
}

fn show_stroke() {
  held = @stroke else return
  @cursor = held.tip()
  drawn = held.vessels()
  if lab.vessels() == held.before and drawn != held.before { history.note_leg_before_stroke() }
  keeping.set_vessels_by_hand(drawn)
}

// Each stroke that changed anything is one step to undo.
pub fn lift() {
  @stroke = none
  history.end_stroke()
}

// ## The keyboard

pub fn nudge(arrow: Arrow) {
  keeping.interrupt_tour()
  from = @cursor else {
    @cursor = leg.arteries[0]
    return
  }

  to = pen.next_cell(from, arrow) else return
  @cursor = to
  if edit @stroke is some(held) { held.reach(to) }
  show_stroke()
}

pub fn press_or_lift() {
  if @stroke is none { begin_stroke() } else { lift() }
}
