// Undo and Redo. A step is a stroke, a whole layout, or the start of a tour.
import extra/undo
import ./keeping
import ./lab
import ./rules/vessels { Vessels }
import ./sketch
import ./world { MarkedLeg }

pub type Steps = undo.History<MarkedLeg>

pub var steps = Steps.new(200)

// What the stroke in hand has replaced, once it has changed anything.
var leg_before_stroke: MarkedLeg? = none

// The keyboard can leave its pen down, with a change that isn't a step yet.
live is_mid_change = @leg_before_stroke is some(before) and is_worth_a_step(before)
pub live can_undo = @is_mid_change or @steps.can_undo()
pub live can_redo = not @is_mid_change and @steps.can_redo()

// Even with the same vessels as now, a leg is worth going back to for its marks.
fn is_worth_a_step(before: MarkedLeg) -> Bool {
  before.vessels != lab.vessels() or not before.marks.is_empty()
}

// Call this after a change, with the leg that it replaced.
pub fn add_step(before: MarkedLeg) {
  if is_worth_a_step(before) { @steps.record(before) }
}

pub fn restore(earlier: Steps) { @steps = earlier }

// ## A stroke

// Call this just before a stroke changes the leg that it began with. One that wavers can come back
// to that leg, and then change it again.
pub fn note_leg_before_stroke() {
  var before = lab.marked_leg()
  if @leg_before_stroke is some(earlier) { before.add_marks_of(earlier) }
  @leg_before_stroke = before
}

pub fn end_stroke() { add_step(@leg_before_stroke.take() else return) }

// ## A whole leg at once

// This is for a layout, or an entry of the notebook.
pub fn replace_leg(drawn: Vessels) {
  sketch.take_over()
  if drawn != lab.vessels() { @steps.record(lab.marked_leg()) }
  keeping.set_vessels_by_hand(drawn)
}

pub fn go_back() { travel((edit past, edit shown) => past.undo(edit shown)) }

pub fn go_forward() { travel((edit past, edit shown) => past.redo(edit shown)) }

fn travel(step: fn(edit Steps, edit MarkedLeg) -> Bool) {
  sketch.take_over()
  var shown = lab.marked_leg()
  if step(edit @steps, edit shown) { keeping.return_by_hand(shown) }
}
