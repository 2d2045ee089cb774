// Everything that moves. None of it is kept on the GPU, so losing the GPU loses nothing.
import json { Json }
import ./picture/duck { Mood, Pose }
import ./picture/looks { Look }
import ./picture/sparks { Sparks }
import ./rules/bird { Bird }
import ./rules/designs { Design }
import ./rules/health { Health, gravity }
import ./rules/place { Place }
import ./rules/readings { Books, Readings }
import ./rules/shown { Shown }
import ./rules/still
import ./rules/trials { Trials }
import ./rules/troubles { Troubles }
import ./rules/units { ticks_per_second }
import ./rules/vessels { Vessels }

// The page steps the world this many times a second.
pub const steps_per_second = 60
const step_seconds = 1.0 / F64(steps_per_second)

// The duck and the scenery go this share of the way to how they should look in each step.
const easing = F32(4.0 * step_seconds)

// Some vessels, with all the marks that they've earned. Other modules can only get one from a
// World, or read one back, so they can't give a leg another's marks.
pub type MarkedLeg { pub readonly vessels: Vessels, pub readonly marks: List<Place> }

pub MarkedLeg is Json

// The same vessels may have earned different marks at different times.
pub fn MarkedLeg.add_marks_of(edit self, other: MarkedLeg) {
  require other.vessels == @vessels
  claim identical(@vessels, old @vessels)
  claim every place: Place {
    @marks.has(place) == ((old @marks).has(place) or other.marks.has(place))
  }

  @marks = Place.all.filter(place => @marks.has(place) or other.marks.has(place))
}

// `held` is the bird as it was when the pause began.
data Pause { held: Bird, began: MonotonicTime }

// `time` is the seconds that have been watched, and `time_paused` the length of the pauses that are
// over. During a pause, `bird` has any new vessels or place, ready to go on.
pub type World {
  pub readonly bird: Bird,
  pub readonly trials: Trials,
  pub readonly troubles: Troubles = Troubles(),
  pub readonly sparks: Sparks = Sparks(),
  pub readonly look: Look,
  pub readonly time: F64 = 0.0,
  pub readonly mood: Mood,
  pause: Pause? = none,
  time_paused: Duration = 0s,
}
  claim @trials.follows(@bird)
  // An unwell duck never has a check mark where it stands.
  claim if @trials.shown_marks().has(@bird.place) { health.of(@bird) == :well }
  // Marks last until the vessels change, and then none is left, unless an old leg brings its own.
  claim every method except [return_to] {
    every place: Place {
      if @bird.blood.vessels != old @bird.blood.vessels {
        not @trials.has_mark(place)
      } else {
        place == @bird.place or @trials.has_mark(place) == old @trials.has_mark(place)
      }
    }
  }
  // A check mark where the duck stands forgets its troubles, and so do new vessels or a new place.
  claim if @trials.shown_marks().has(@bird.place) { @troubles.last_seen.is_empty() }
  claim every method {
    if @bird.place != old @bird.place or @bird.blood.vessels != old @bird.blood.vessels {
      @troubles.last_seen.is_empty()
    }
  }
  claim every method except [step] { identical(@bird.heat, old @bird.heat) }
  // No heat is made, moved or lost during a pause, and nothing else that's done ends it.
  claim every method {
    if old @is_paused() { identical(@bird.heat, old @bird.heat) }
  }
  claim every method except [set_paused] {
    identical((@pause, @time_paused), old (@pause, @time_paused))
  }
  // The bird that's shown has the heat of the one that will go on.
  claim if @pause is some(Pause { held: then, .. }) {
    identical(then.heat, @bird.heat) and then.making == @bird.making and then.losing == @bird.losing
  }
  // Nor does anything move in the picture, or the wait for a check mark get any shorter.
  claim every method {
    if old @is_paused() {
      identical((@time, @sparks, @mood), old (@time, @sparks, @mood))
        and @trials.forecast.now <= old @trials.forecast.now
    }
  }

// The bird has already been on the ice for twenty seconds, and sparks are well on their way.
pub fn World.new() -> World {
  claim not result.is_paused()

  var bird = Bird(Design.side_by_side.vessels(), :ice)
  bird.run_for(14)
  var world = World { look: Look.of(bird.place), mood: Mood.of(bird), trials: Trials(bird), bird }
  for _ in 0..6 * steps_per_second { world.step() }
  world.time = 0.0
  world
}

// A fresh bird with an earlier leg. Its place is judged as on a return visit.
pub fn World.resume(earlier: MarkedLeg, place: Place) -> World {
  claim identical(result.bird.blood.vessels, earlier.vessels) and result.bird.place == place
  claim every other: Place { result.trials.has_mark(other) == earlier.marks.has(other) }
  claim result.trials.forecast.now == 0 and result.trials.forecast.verdict is none
  claim not result.is_paused()

  bird = Bird(earlier.vessels, place)
  trials = Trials(bird, marks: earlier.marks)
  World { look: Look.of(place), mood: Mood.of(bird), trials, bird }
}

pub fn World.move_to(edit self, place: Place) {
  claim @bird.place == place and identical(@bird.blood.vessels, old @bird.blood.vessels)
  claim @trials.has_mark(place) == old @trials.has_mark(place)
  claim if place == old @bird.place { identical(self, old self) }

  if place == @bird.place { return }
  @bird.move_to(place)
  @trials.begin_stay(@bird)
  @troubles = Troubles()

  // There are no steps for the scenery to fade in by.
  if @is_paused() { @look = Look.of(place) }
}

// A different leg has to earn its check marks again.
pub fn World.set_vessels(edit self, drawn: Vessels) {
  claim @bird.blood.vessels == drawn and @bird.place == old @bird.place
  claim if drawn == old @bird.blood.vessels { identical(self, old self) }

  if drawn == @bird.blood.vessels { return }
  @bird.set_vessels(drawn)
  @trials = Trials(@bird)
  @troubles = Troubles()
}

// This has a mark that's hidden for now, too.
pub fn World.marked_leg(self) -> MarkedLeg {
  claim identical(result.vessels, @bird.blood.vessels)
  claim every place: Place { result.marks.has(place) == @trials.has_mark(place) }

  MarkedLeg { vessels: @bird.blood.vessels, marks: @trials.marks }
}

// The place where the bird stands is judged afresh, as on a return visit.
pub fn World.return_to(edit self, earlier: MarkedLeg) {
  claim identical(@bird.blood.vessels, earlier.vessels) and @bird.place == old @bird.place
  claim every place: Place { @trials.has_mark(place) == earlier.marks.has(place) }
  claim @trials.forecast.now == 0 and @trials.forecast.verdict is none

  @bird.set_vessels(earlier.vessels)
  @trials = Trials(@bird, marks: earlier.marks)
  @troubles = Troubles()
}

// `speed` hurries the bird's heat along, and nothing else. `now` is the time by `clock`.
pub fn World.step(edit self, speed: Int = 1, now: MonotonicTime = MonotonicTime.distant_past()) {
  claim @bird.place == old @bird.place and identical(@bird.blood.vessels, old @bird.blood.vessels)
  claim if @is_paused() {
    identical(self, old self)
  } else if speed >= 0 {
    @trials.forecast.now == old @trials.forecast.now + 2 * speed
  }

  if @is_paused() { return }
  for _ in 0..speed * ticks_per_second / steps_per_second {
    @bird.tick()
    @trials.advance(@bird)
    @troubles.note(health.of(@bird), now)
  }

  if @trials.shown_marks().has(@bird.place) { @troubles = Troubles() }
  @time += step_seconds
  @sparks.step(@bird, step_seconds)
  @mood += (Mood.of(@bird) - @mood) * easing
  @look += (Look.of(@bird.place) - @look) * easing
}

// The trouble that the advice should name.
pub fn World.trouble(self, now: MonotonicTime) -> Health {
  claim result == health.of(@bird) or @troubles.has_seen_lately(result, now)
  claim every state: Health {
    if @troubles.has_seen_lately(state, now) { gravity(result) >= gravity(state) }
  }

  // It never makes light of how the duck is now, or warns of anything beside a check mark.
  claim gravity(result) >= gravity(health.of(@bird))
  claim if @trials.shown_marks().has(@bird.place) { result == :well }

  @troubles.worst(health.of(@bird), now)
}

// ## The pause

pub fn World.is_paused(self) -> Bool { @pause is not none }

pub fn World.set_paused(edit self, is_wanted: Bool, real_time: MonotonicTime) {
  claim @is_paused() == is_wanted
  claim identical(self, World { ..old self, pause: @pause, time_paused: @time_paused })
  claim if is_wanted and not old @is_paused() { identical(@pause?.held, some(@bird)) }

  if is_wanted == @is_paused() { return }
  if @pause is some(pause) { @time_paused += real_time - pause.began }
  @pause = if is_wanted { Pause { held: @bird, began: real_time } } else { none }
}

// The time on a clock that stops for each pause.
pub fn World.clock(self, real_time: MonotonicTime) -> MonotonicTime {
  (@pause?.began else real_time) - @time_paused
}

// Whether the vessels differ from those that the pause began with.
pub fn World.has_untried_vessels(self) -> Bool {
  @pause is some(pause) and pause.held.blood.vessels != @bird.blood.vessels
}

// ## What's shown

// The picture's blood and all the figures come from here.
pub fn World.shown(self) -> Shown {
  claim every (from, to), _ in result.flows {
    @bird.blood.vessels.is_open(from, to, @bird.blood.opening)
  }

  // A pause adds no blood, and turns none round.
  claim every step, flow in result.flows {
    (@pause?.held else @bird).blood.flows().get(step) == flow
  }

  pause = @pause else return Shown.of(@bird)
  still.show(pause.held, @bird.blood)
}

// The places that show a check mark. Besides the one that the trials hide for a trouble, the one
// where the duck stands is hidden while its figures are those of other vessels.
pub fn World.shown_marks(self) -> List<Place> {
  spec tried = (@pause?.held else @bird).blood.vessels
  claim every place: Place {
    result.has(place)
      == (@trials.shown_marks().has(place)
        and (place != @bird.place or tried == @bird.blood.vessels))
  }

  @trials.shown_marks().filter(place => place != @bird.place or not @has_untried_vessels())
}

pub fn World.figures(self) -> Readings {
  claim result.books == Books.of(@bird.heat)
  claim result.making == @bird.making and result.losing == @bird.losing

  @shown().figures()
}

pub fn World.pose(self) -> Pose { Pose(@mood, F32(@time)) }
