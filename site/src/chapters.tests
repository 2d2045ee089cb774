import ./rules/bird { Bird }
import ./rules/health { Health }

test "each chapter has shown what it says by the time that it ends, on both laps" {
  var bird = Bird(all[0].design.vessels(), all[0].place), seen = List<(Health, Bool)>()
  bird.run_for(20)
  for shown in all + all {
    bird.move_to(shown.place)
    bird.set_vessels(shown.design.vessels())
    bird.run_for(shown.seconds - 3)
    seen.push((health.of(bird), bird.blood.circuits.size > 1))
    bird.run_for(3)
  }

  // The second of each pair says whether blood has more than one way to go.
  lap: List<(Health, Bool)> = [
    (:well, false),
    (:shivering, false),
    (:well, false),
    (:frozen_toe, false),
    (:well, true),
    (:panting, false),
    (:well, true),
    (:well, true),
    (:well, false),
  ]

  expect seen == lap + lap
}
