import random
import ./rules/grid
import ./rules/leg
import ./rules/pressure { Flows }
import ./rules/samples { Leg, tangle, winner }
import ./rules/units { celsius }
import ./stays { stay }

fn run_for(edit world: World, seconds: Int, speed: Int = 1) {
  for _ in 0..seconds * steps_per_second { world.step(speed) }
}

test "check marks last from place to place, until the vessels change" {
  var world = World()
  run_for(edit world, 10)
  world.move_to(:sand)
  world.set_vessels(Design.side_by_side.vessels())
  run_for(edit world, 1)
  expect world.trials.shown_marks() == [:ice]

  world.set_vessels(Design.bypassed.vessels())
  expect world.trials.shown_marks().is_empty()
}

test "hurrying changes when things happen to the bird, and not what" {
  var slow = World(), fast = World()
  run_for(edit slow, 4)
  run_for(edit fast, 1, speed: 4)
  expect slow.bird.heat == fast.bird.heat
}

test "hurrying changes no verdict or mark, nor the tick at which it comes" {
  set_time_limit(120s)
  var slow = World(), fast = World()
  for place in [Place.ice, :sand, :water, :ice] {
    slow.move_to(place)
    fast.move_to(place)
    for _ in 0..30 * steps_per_second / 4 {
      for _ in 0..4 { slow.step() }
      fast.step(speed: 4)
      expect slow.trials.verdict() == fast.trials.verdict()
      expect slow.trials.shown_marks() == fast.trials.shown_marks()
    }
  }

  expect slow.bird == fast.bird and fast.trials.shown_marks() == [:ice, :water]
}

test "a fresh duck with a leg that had all five marks keeps them, wherever it stands" {
  set_time_limit(120s)
  place = Place.all[each(0..5)]
  drawn = winner()
  var world = World.resume(MarkedLeg { vessels: drawn, marks: Place.all }, place)
  expect world.bird == Bird(drawn, place)
  seen = stay(edit world, place, 180)
  expect max(seen.last_unmarked, seen.last_unwell) < 90.0
    and world.trials.shown_marks() == Place.all
}

// ## Pausing

type Deed = visit(Place) | draw(Leg) | choose(Design) | nothing
type Deeds = List<(Deed, u8, Bool)> where it.size <= 6

fn Deed.apply(self, edit world: World) {
  match self {
    :visit(place) => world.move_to(place)
    :draw(drawn) => world.set_vessels(drawn.vessels())
    :choose(design) => world.set_vessels(design.vessels())
    :nothing => {}
  }
}

test "a duck lives the same whether things are done to it in a pause or not" (deeds: Deeds) {
  set_time_limit(600s)
  earlier = MarkedLeg { vessels: Design.side_by_side.vessels(), marks: [:water] }
  var paused = World.resume(earlier, :ice)
  var never_paused = copy paused
  for (deed, steps, is_hurrying) in deeds {
    paused.set_paused(true, Clock.monotonic())
    run_for(edit paused, 1)
    deed.apply(edit paused)
    run_for(edit paused, 1, speed: 4)
    paused.set_paused(false, Clock.monotonic())
    deed.apply(edit never_paused)

    for _ in 0..Int(steps) {
      paused.step(if is_hurrying { 4 } else { 1 })
      never_paused.step(if is_hurrying { 4 } else { 1 })
    }

    expect paused.bird == never_paused.bird and paused.time == never_paused.time
    expect paused.trials.shown_marks() == never_paused.trials.shown_marks()
    expect paused.trials.verdict() == never_paused.trials.verdict()
  }
}

// The steps that had blood and are still open, less any that nothing leads to or on from, until
// none of those is left. This doesn't use the circuits.
fn on_whole_paths(had: Flows, drawn: Vessels) -> Flows {
  var left = copy had
  left.retain(((from, to), _) => drawn.is_open(from, to, 0))
  loop {
    steps = left.keys()
    (starts, ends) = (Set.of(steps.map(step => step.0)), Set.of(steps.map(step => step.1)))
    left.retain(((from, to), _) => {
      (leg.is_artery(from) or ends.has(from)) and (leg.is_vein(to) or starts.has(to))
    })

    if left.size == steps.size { return left }
  }
}

// A thermometer reads somewhere among the streams that pass it, and nothing if there are none.
fn expect_among(reading: F64?, world: World, shown: Flows, rows: (Int, Int)) {
  passing = shown.keys().filter(((from, to)) => (grid.row_of(from), grid.row_of(to)) == rows)
  streams = passing.map(step => celsius(world.bird.heat.cells[step.0]))
  expect (reading is none) == streams.is_empty()
  read = reading else return
  expect streams.any(stream => stream <= read) and streams.any(stream => stream >= read)
}

test "whatever is drawn or erased in a pause, blood shows on just the whole paths that had it" (
  seed: u16,
  density: u8,
  design: Design,
) {
  set_time_limit(600s)
  var rng = random.new(seed), drawn = tangle(seed, density / 2)
  for line in design.lines() { drawn.draw(line.cells, :vessel) }
  var world = World.resume(MarkedLeg { vessels: drawn, marks: [] }, :ice)
  for _ in 0..10 { world.step() }
  had = world.shown().flows
  world.set_paused(true, Clock.monotonic())

  for _ in 0..6 {
    if not had.is_empty() { drawn.erase(had.keys()[rng.below(had.size)].0) }
    for border, kind in tangle(u16(rng.below(60_000)), 20).pieces {
      drawn.draw([border.first, border.second], kind)
    }

    world.set_vessels(drawn)
    expected = on_whole_paths(had, drawn)
    expect world.shown().flows == expected

    wet = Set.of(expected.keys().flat_map(((from, to)) => [from, to]))
    (by_cell, figures) = (world.shown().flow_by_cell, world.figures())
    expect grid.cells.all(cell => (by_cell[cell] > 0) == wet.has(cell))
    expect figures.toes.map(toe => toe.has_blood)
      == leg.toes.map(tip => leg.cells.any(at => wet.has(at) and grid.steps_between(at, tip) <= 3))
    for gauge in figures.gauges {
      expect_among(gauge.down, world, expected, (gauge.y - 1, gauge.y))
      expect_among(gauge.up, world, expected, (gauge.y, gauge.y - 1))
    }
  }
}
