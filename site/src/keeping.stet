// When the browser is given this tab's work to keep.
import ./lab
import ./tour
import ./work

// Whether the leg is one that the tour put in place of the student's, which stays kept meanwhile.
pub var is_tours_leg = false

pub fn set_tours_leg(is_so: Bool) { @is_tours_leg = is_so }

// What this tab last kept, or else opened with.
var last_kept = lab.resumed

// Makes a change that the student asked for, and keeps it whatever another tab has kept. Once they
// change the vessels, the leg is theirs.
pub fn by_hand(change: fn()) {
  before = copy lab.work_so_far
  change()
  if lab.vessels() != before.leg.vessels { @is_tours_leg = false }
  if lab.work_so_far != before { keep() }
}

// Any other change, such as a mark that comes or goes, never replaces another tab's work.
task keep_other_changes {
  run while not tour.is_playing
  restart on lab.work_so_far

  if @last_kept != lab.work_so_far and work.load() == @last_kept { keep() }
}

fn keep() {
  if @is_tours_leg { return }
  if work.keep(lab.work_so_far) { @last_kept = lab.work_so_far }
}
