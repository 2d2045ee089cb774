// Everything that moves. None of it is kept on the GPU, so losing the GPU loses nothing.
import ./picture/duck { Mood, Pose }
import ./picture/looks { Look }
import ./picture/sparks { Sparks }
import ./rules/bird { Bird }
import ./rules/designs { Design }
import ./rules/units

// The page steps the world this many times a second.
pub const steps_per_second = 60
const step_seconds = 1.0 / F64(steps_per_second)

// The duck and the scenery go this share of the way to how they should look in each step.
const easing = F32(4.0 * step_seconds)

pub type World {
  pub bird: Bird,
  pub readonly time: F64 = 0.0,
  pub readonly look: Look,
  pub readonly sparks: Sparks = Sparks(),
  mood: Mood,
}

// The bird has already been standing on the ice for a while.
pub fn World.new() -> World {
  var bird = Bird(Design.side_by_side.vessels(), :ice)
  bird.run_for(14)
  var world = World { look: Look.of(bird.place), mood: Mood.of(bird), bird }
  for _ in 0..6 * steps_per_second { world.step() }
  world.time = 0.0
  world
}

pub fn World.step(edit self) {
  @time += step_seconds
  for _ in 0..units.ticks_per_second / steps_per_second { @bird.tick() }
  @sparks.step(@bird, step_seconds)
  @mood += (Mood.of(@bird) - @mood) * easing
  @look += (Look.of(@bird.place) - @look) * easing
}

pub fn World.pose(self) -> Pose { Pose(@mood, F32(@time)) }
