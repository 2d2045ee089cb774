// The page's one world, and the readings that are taken from it.
import ./advice { Note }
import ./rules/place { Place }
import ./rules/vessels { Vessels }
import ./work { Work }
import ./world { MarkedLeg, World, steps_per_second }

// What the browser had kept when the page opened. Nothing that's kept later is ever shown, so no
// other tab can change this one's leg.
pub var resumed = work.from_storage()

pub var world = if @resumed is some(kept) { World.resume(kept.leg, kept.place) } else { World() }
pub live place = @world.bird.place
pub live shown_marks = @world.shown_marks()
pub live work_so_far = Work { leg: @world.marked_leg(), place: @place }

pub var is_hurrying = false

const hurried_speed = 4

pub live is_paused = @world.is_paused()

// The figures are read at once, so that none changes after the pause has begun.
pub fn toggle_pause() {
  @world.set_paused(not @is_paused, Clock.monotonic())
  read_now()
}

fn clock() -> MonotonicTime { @world.clock(Clock.monotonic()) }

// Sleeps by the world's clock, and never wakes during a pause.
pub fn sleep_unpaused(time: Duration) {
  end = clock() + time
  while clock() < end {
    await sleep(end - clock())
    await until not @is_paused
  }
}

// Figures that changed at every frame would be a blur.
pub var readings = @world.figures()
pub var note = current_note()

task take_readings {
  loop {
    await sleep(200ms)
    read_now()
  }
}

// A paused duck's figures only change with its leg or place, and mustn't lag behind the picture.
task follow_changes_in_pause {
  run while @is_paused
  restart on @work_so_far

  read_now()
}

fn read_now() {
  @readings = @world.figures()
  @note = current_note()
}

fn current_note() -> Note {
  if @world.has_untried_vessels() { return advice.untried }

  bird = @world.bird
  advice.note(
    @world.trouble(clock()),
    bird.place,
    bird.blood.vessels.has_bypass(),
    @shown_marks,
    @world.trials.verdict(),
  )
}

pub fn vessels() -> Vessels { @world.bird.blood.vessels }

pub fn marked_leg() -> MarkedLeg { @world.marked_leg() }

// These three are only for the tour and keeping.stet. A control calls the ones there, so that what
// the student did is kept.
pub fn move_to(destination: Place) { @world.move_to(destination) }

pub fn set_vessels(drawn: Vessels) { @world.set_vessels(drawn) }

pub fn return_to(earlier: MarkedLeg) { @world.return_to(earlier) }

pub fn toggle_hurry() { @is_hurrying = not @is_hurrying }

// A hidden tab gets no frames, and the world doesn't try to catch up on what it missed.
const most_steps_at_once = 6.25

// This starts part of the way to a step, so that frames which come a little early or late don't
// get none and two.
var steps_due = 0.25

pub fn advance(seconds: F64) {
  if @is_paused { return }
  @steps_due = min(@steps_due + seconds * F64(steps_per_second), most_steps_at_once)
  now = clock()
  while @steps_due >= 1.0 {
    @world.step(if @is_hurrying { hurried_speed } else { 1 }, now)
    @steps_due -= 1.0
  }
}
