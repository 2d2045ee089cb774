// The pen in the person's hand: which tool it is, where it is, and what it has done.
import shading { Vec2 }
import extra/undo
import ./keeping
import ./lab
import ./rules/designs { Design }
import ./rules/grid { Cell }
import ./rules/leg
import ./rules/pen { Arrow, Stroke, Tool }
import ./rules/place { Place }
import ./rules/vessels { Vessels }
import ./tour
import ./world { MarkedLeg }

pub var tool = Tool.draw(:vessel)
pub var cursor: Cell? = none
var stroke: Stroke? = none
var history = undo.History<MarkedLeg>.new(200)

// The leg that the stroke in hand has left, once it has changed anything.
var left: MarkedLeg? = none

pub live is_down = @stroke is not none

// The keyboard can leave its pen down, with a change that isn't in the history yet.
live is_mid_change = @left is some(before) and is_worth_a_step(before)
pub live can_undo = @is_mid_change or @history.can_undo()
pub live can_redo = not @is_mid_change and @history.can_redo()

// Even with the same vessels as now, a leg is worth going back to for its marks.
fn is_worth_a_step(before: MarkedLeg) -> Bool {
  before.vessels != lab.vessels() or not before.marks.is_empty()
}

// Whatever a person does next starts from a still pen.
pub fn take_over() {
  tour.stop()
  lift()
}

pub fn choose(chosen: Tool) {
  take_over()
  @tool = chosen
}

pub fn press(at: Vec2) {
  take_over()
  @cursor = pen.cell_under(at, @tool)
  begin_stroke()
}

fn begin_stroke() {
  start = @cursor else return
  tour.stop()
  @stroke = Stroke(@tool, lab.vessels(), start)
  show_stroke()
}

pub fn drag(at: Vec2) {
  if edit @stroke is some(held) { held.follow(at) }
  show_stroke()
}

// A pointer that's only passing over doesn't disturb a stroke that the keyboard is making.
pub fn hover(cell: Cell?) {
  if @stroke is none { @cursor = cell }
}

fn show_stroke() {
  held = @stroke else return
  @cursor = held.tip()
  drawn = held.vessels()
  if lab.vessels() == held.before and drawn != held.before { note_leaving() }
  keeping.by_hand(() => lab.set_vessels(drawn))
}

// A stroke that wavers can come back to the leg that it began with, and then leave it again.
fn note_leaving() {
  var leaving = lab.marked_leg()
  if @left is some(earlier) { leaving.add_marks_of(earlier) }
  @left = leaving
}

// Each stroke that changed anything is one step to undo.
pub fn lift() {
  @stroke = none
  before = @left.take() else return
  if is_worth_a_step(before) { @history.record(before) }
}

// ## The keyboard

pub fn nudge(arrow: Arrow) {
  tour.stop()
  from = @cursor else {
    @cursor = leg.arteries[0]
    return
  }

  to = pen.next_cell(from, arrow) else return
  @cursor = to
  if edit @stroke is some(held) { held.reach(to) }
  show_stroke()
}

pub fn press_or_lift() {
  if @stroke is none { begin_stroke() } else { lift() }
}

// ## Whole layouts

pub fn load(drawn: Vessels) {
  take_over()
  if drawn != lab.vessels() { @history.record(lab.marked_leg()) }
  keeping.by_hand(() => lab.set_vessels(drawn))
}

// The tour would clear a leg's marks later on, even if it began with the same vessels.
pub fn load_for_tour(design: Design) {
  take_over()
  before = lab.marked_leg()
  keeping.set_tours_leg(true)
  lab.set_vessels(design.vessels())
  if is_worth_a_step(before) { @history.record(before) }
}

pub fn go_back() { travel((edit past, edit shown) => past.undo(edit shown)) }

pub fn go_forward() { travel((edit past, edit shown) => past.redo(edit shown)) }

fn travel(step: fn(edit undo.History<MarkedLeg>, edit MarkedLeg) -> Bool) {
  take_over()
  var shown = lab.marked_leg()
  if step(edit @history, edit shown) { keeping.by_hand(() => lab.return_to(shown)) }
}

// ## While the tour plays

// All of a person's work, with the steps that they can undo and redo. Its leg may be one that an
// earlier tour left.
pub type Desk { leg: MarkedLeg, place: Place, history: undo.History<MarkedLeg>, is_tours_leg: Bool }

pub fn put_away() -> Desk {
  take_over()
  Desk {
    leg: lab.marked_leg(),
    place: lab.place,
    history: @history,
    is_tours_leg: keeping.is_tours_leg,
  }
}

pub fn bring_back(desk: Desk) {
  lab.move_to(desk.place)
  lab.return_to(desk.leg)
  @history = desk.history
  keeping.set_tours_leg(desk.is_tours_leg)
}
