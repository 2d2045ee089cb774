// Whose leg is on the page, and when the browser keeps it. Only the student and the tour change the
// leg or the place. All of the student's changes are made here, which package.stet sees to.
import ./lab
import ./rules/place { Place }
import ./rules/vessels { Vessels }
import ./tour
import ./work
import ./world { MarkedLeg }

// Whether a tour has left its leg in place of the student's, which stays kept meanwhile.
var is_tours_leg = false

// What this tab last kept, or else opened with.
var last_kept = lab.resumed

// A tour that began by itself took nothing from the student, so the leg that it leaves is theirs.
pub fn interrupt_tour() {
  if tour.has_borrowed_work { @is_tours_leg = true }
  tour.stop_where_it_is()
}

// ## The student's changes

pub fn move_by_hand(place: Place) { by_hand(() => lab.move_to(place)) }

pub fn set_vessels_by_hand(drawn: Vessels) { by_hand(() => lab.set_vessels(drawn)) }

pub fn return_by_hand(earlier: MarkedLeg) { by_hand(() => lab.return_to(earlier)) }

// The change is kept whatever another tab has kept. Once the vessels change, the leg is the
// student's.
fn by_hand(change: fn()) {
  interrupt_tour()
  before = copy lab.work_so_far
  change()
  if lab.vessels() != before.leg.vessels { @is_tours_leg = false }
  if lab.work_so_far != before { keep_if_students() }
}

// ## Other changes

// A mark that comes or goes, or the leg that a tour ends with, never replaces another tab's work.
task keep_other_changes {
  run while not tour.is_playing
  restart on lab.work_so_far

  if @last_kept != lab.work_so_far and work.from_storage() == @last_kept { keep_if_students() }
}

fn keep_if_students() {
  if @is_tours_leg { return }
  if work.to_storage(lab.work_so_far) { @last_kept = lab.work_so_far }
}
