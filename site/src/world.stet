// Everything that moves. None of it is kept on the GPU, so losing the GPU loses nothing.
import ./picture/duck { Mood, Pose }
import ./rules/bird { Bird }
import ./rules/designs { Design }
import ./rules/units

// The page steps the world this many times a second.
pub const steps_per_second = 60
const step_seconds = 1.0 / F64(steps_per_second)

pub type World { pub bird: Bird, pub readonly time: F64 = 0.0, mood: Mood }

// The bird has already been standing on the ice for a while.
pub fn World.new() -> World {
  var bird = Bird(Design.side_by_side.vessels(), :ice)
  bird.run_for(20)
  World { mood: Mood.of(bird), bird }
}

pub fn World.step(edit self) {
  @time += step_seconds
  for _ in 0..units.ticks_per_second / steps_per_second { @bird.tick() }
  @mood += (Mood.of(@bird) - @mood) * F32(3.0 * step_seconds)
}

pub fn World.pose(self) -> Pose { Pose(@mood, F32(@time)) }
