fn run_for(edit world: World, seconds: Int, speed: Int = 1) {
  for _ in 0..seconds * steps_per_second { world.step(speed) }
}

test "check marks last from place to place, until the vessels change" {
  var world = World()
  run_for(edit world, 10)
  world.move_to(:sand)
  world.set_vessels(Design.side_by_side.vessels())
  run_for(edit world, 1)
  expect world.trials.passed == [:ice]

  world.set_vessels(Design.bypassed.vessels())
  expect world.trials.passed.is_empty()
}

test "hurrying changes when things happen to the bird, and not what" {
  var slow = World(), fast = World()
  run_for(edit slow, 4)
  run_for(edit fast, 1, speed: 4)
  expect slow.bird.heat == fast.bird.heat
}
