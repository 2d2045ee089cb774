// Helpers for the tests that leave a World's duck somewhere, and watch what becomes of it.
import ./rules/bird { Bird }
import ./rules/place { Place }
import ./rules/readings
import ./rules/vessels { Vessels }
import ./world { World, steps_per_second }

// This doesn't use `health`, which the marks go by.
fn is_well(bird: Bird) -> Bool {
  bird.reflexes.shivering == 0
    and bird.reflexes.panting == 0
    and readings.toes(bird.heat, bird.blood).all(toe => toe.has_blood and toe.celsius >= 0.0)
}

// What was seen in one place, in seconds of the bird's time since it arrived.
pub data Stay { first_marked: F64? = none, last_unmarked: F64 = 0.0, last_unwell: F64 = 0.0 }

pub fn stay(edit world: World, place: Place, seconds: Int, speed: Int = 1) -> Stay {
  world.move_to(place)
  var seen = Stay {}
  for step in 1..=seconds * steps_per_second / speed {
    world.step(speed)
    now = F64(step * speed) / F64(steps_per_second)
    if not is_well(world.bird) { seen.last_unwell = now }
    if not world.trials.shown_marks().has(place) {
      seen.last_unmarked = now
    } else if seen.first_marked is none {
      seen.first_marked = now
    }
  }

  seen
}

// The mark showed within 90 seconds. From then on it stayed, and the duck was well.
pub fn Stay.earned_mark(self) -> Bool {
  @first_marked is some(first) and first <= 90.0 and max(@last_unmarked, @last_unwell) < first
}

pub fn after_a_minute(drawn: Vessels, place: Place) -> World {
  var world = World()
  world.set_vessels(drawn)
  _ = stay(edit world, place, 60)
  world
}
