// When the browser is given this tab's work to keep.
import ./lab
import ./tour
import ./work

// Whether the leg is one that the tour put in place of the student's, which stays kept meanwhile.
pub var is_tours_leg = false

pub fn set_tours_leg(is_so: Bool) { @is_tours_leg = is_so }

// Makes a change that the student asked for. Once they change the vessels, the leg is theirs.
pub fn by_hand(change: fn()) {
  before = lab.vessels()
  change()
  if lab.vessels() != before { @is_tours_leg = false }
}

// A tab only writes when its own work changes, so the one that changed last is kept.
task keep_work {
  run while not tour.is_playing and not @is_tours_leg
  restart on lab.work_so_far

  work.keep(lab.work_so_far)
}
