import random
import ./rules/grid
import ./rules/leg
import ./rules/readings
import ./rules/samples { bypassed, crossing_at, tangle, winner, with_line }
import ./rules/units { celsius }
import ./rules/vessels { Kind }

fn run_for(edit world: World, seconds: Int, speed: Int = 1) {
  for _ in 0..seconds * steps_per_second { world.step(speed) }
}

test "check marks last from place to place, until the vessels change" {
  var world = World()
  run_for(edit world, 10)
  world.move_to(:sand)
  world.set_vessels(Design.side_by_side.vessels())
  run_for(edit world, 1)
  expect world.trials.passed() == [:ice]

  world.set_vessels(Design.bypassed.vessels())
  expect world.trials.passed().is_empty()
}

test "hurrying changes when things happen to the bird, and not what" {
  var slow = World(), fast = World()
  run_for(edit slow, 4)
  run_for(edit fast, 1, speed: 4)
  expect slow.bird.heat == fast.bird.heat
}

test "hurrying changes no verdict or mark, nor the tick at which it comes" {
  set_time_limit(120s)
  var slow = World(), fast = World()
  for place in [Place.ice, :sand, :water, :ice] {
    slow.move_to(place)
    fast.move_to(place)
    for _ in 0..30 * steps_per_second / 4 {
      for _ in 0..4 { slow.step() }
      fast.step(speed: 4)
      expect slow.trials.verdict() == fast.trials.verdict()
      expect slow.trials.passed() == fast.trials.passed()
    }
  }

  expect slow.bird == fast.bird and fast.trials.passed() == [:ice, :water]
}

// ## Check marks

// This doesn't use `health`, which the marks go by.
fn is_well(bird: Bird) -> Bool {
  bird.reflexes.shivering == 0
    and bird.reflexes.panting == 0
    and readings.toes(bird.heat, bird.blood).all(toe => toe.has_blood and toe.celsius >= 0.0)
}

fn coldest_toe(bird: Bird) -> F64 {
  readings.toes(bird.heat, bird.blood).map(toe => toe.celsius).min() else panic("a duck has toes")
}

// What was seen in one place, in seconds of the bird's time since it arrived.
data Stay { first_marked: F64? = none, last_unmarked: F64 = 0.0, last_unwell: F64 = 0.0 }

fn stay(edit world: World, place: Place, seconds: Int, speed: Int = 1) -> Stay {
  world.move_to(place)
  var seen = Stay {}
  for step in 1..=seconds * steps_per_second / speed {
    world.step(speed)
    now = F64(step * speed) / F64(steps_per_second)
    if not is_well(world.bird) { seen.last_unwell = now }
    if not world.trials.passed().has(place) {
      seen.last_unmarked = now
    } else if seen.first_marked is none {
      seen.first_marked = now
    }
  }

  seen
}

// The mark showed within 90 seconds. From then on it stayed, and the duck was well.
fn Stay.earned_mark(self) -> Bool {
  @first_marked is some(first) and first <= 90.0 and max(@last_unmarked, @last_unwell) < first
}

fn after_a_minute(drawn: Vessels, place: Place) -> World {
  var world = World()
  world.set_vessels(drawn)
  _ = stay(edit world, place, 60)
  world
}

test "a leg that's good in four places gets no fifth mark before it pants on the sand" {
  set_time_limit(120s)
  speed = each(1, 4)
  var world = World()
  world.set_vessels(bypassed(Design.two_pairs.vessels(), 15, 12))
  for place in [Place.water, :bath, :polar, :ice] {
    expect stay(edit world, place, 300, speed).earned_mark()
  }

  expect stay(edit world, :sand, 300, speed).first_marked is none
  expect world.trials.passed() == [:water, :bath, :polar, :ice]
  expect world.bird.reflexes.panting > 0
  expect celsius(world.bird.heat.body_temperature()).to_fixed(1) == "41.7"
}

test "a bypass that only puts off the panting gets no mark" {
  set_time_limit(120s)
  var world = after_a_minute(bypassed(Design.side_by_side.vessels(), 14, 12), :ice)
  expect stay(edit world, :sand, 300).first_marked is none
  expect world.bird.reflexes.panting > 0
}

test "a toe that's slow to freeze gets no mark" {
  set_time_limit(120s)
  var world = after_a_minute(crossing_at(13), :water)
  expect stay(edit world, :polar, 300).first_marked is none
  expect coldest_toe(world.bird).to_fixed(1) == "-0.2"
}

test "a duck that's slow to shiver gets no mark" {
  set_time_limit(120s)
  var world = after_a_minute(crossing_at(4), :sand)
  expect stay(edit world, :polar, 300).first_marked is none
  expect world.bird.reflexes.shivering > 0
}

test "one leg earns each of the five marks, from every other place" {
  set_time_limit(600s)
  (from, to) = (Place.all[each(0..5)], Place.all[each(0..5)])
  if from == to { return }
  var world = after_a_minute(winner(), from)
  expect stay(edit world, to, 300).earned_mark()
}

test "most marks show within 20 seconds of arriving" {
  set_time_limit(120s)
  drawn = winner()
  var journeys = 0, quick = 0
  for from in Place.all {
    settled = after_a_minute(drawn, from)
    for to in Place.all.filter(place => place != from) {
      var world = copy settled
      journeys += 1
      if stay(edit world, to, 20).first_marked is not none { quick += 1 }
    }
  }

  expect 2 * quick > journeys
}

test "a ready-made layout gets a mark in just the places that suit it, from every other place" {
  set_time_limit(600s)
  (design, suited): (Design, List<Place>) = each(
    (:far_apart, [:bath]),
    (:side_by_side, [:ice, :water]),
    (:bypassed, [:ice, :sand, :water, :bath]),
    (:two_pairs, [:ice, :water, :polar]),
  )

  (from, to) = (Place.all[each(0..5)], Place.all[each(0..5)])
  if from == to { return }
  var world = after_a_minute(design.vessels(), from)
  seen = stay(edit world, to, 300)
  expect if suited.has(to) { seen.earned_mark() } else { seen.first_marked is none }
}

test "a duck that ends up within 0.02 of shivering, or 0.2 of freezing, is too close to call" {
  set_time_limit(120s)
  (row, body, toe, is_close) = each(
    (5, 40.71, 4.1, true),
    (6, 40.74, 3.3, false),
    (11, 40.82, 0.5, false),
    (12, 40.83, 0.1, true),
  )

  var world = after_a_minute(crossing_at(row), :water)
  seen = stay(edit world, :polar, 300)
  expect seen.last_unwell < 1.0
  expect (celsius(world.bird.heat.body_temperature()) - body).abs() < 0.006
  expect (coldest_toe(world.bird) - toe).abs() < 0.05
  expect world.trials.verdict() == if is_close { :too_close } else { :stays_well }
  expect if is_close { seen.first_marked is none } else { seen.earned_mark() }
}

test "a mark is kept through a return visit, and only hidden while the duck gets its breath back" {
  set_time_limit(120s)
  var world = after_a_minute(Design.side_by_side.vessels(), :ice)
  _ = stay(edit world, :sand, 60)
  expect stay(edit world, :ice, 1).first_marked is none
  _ = stay(edit world, :sand, 10)
  expect world.trials.passed() == [:ice]

  seen = stay(edit world, :ice, 30)
  expect seen.earned_mark() and 0.0 < seen.last_unmarked == seen.last_unwell
}

// The page may read the marks before the next step, which doesn't come while it has no GPU.
test "a mark is hidden from the moment that a panting duck comes back" {
  set_time_limit(120s)
  var world = after_a_minute(Design.side_by_side.vessels(), :ice)
  _ = stay(edit world, :sand, 60)
  expect world.trials.passed() == [:ice] and world.bird.reflexes.panting > 0

  world.move_to(:ice)
  expect world.trials.passed().is_empty()
}

test "a leg that's returned to has its marks, but none where the duck still shivers" {
  set_time_limit(120s)
  var world = after_a_minute(Design.side_by_side.vessels(), :water)
  _ = stay(edit world, :ice, 60)
  left = world.marked_leg()
  world.set_vessels(Design.far_apart.vessels())
  _ = stay(edit world, :ice, 30)

  world.return_to(left)
  expect world.bird.reflexes.shivering > 0 and world.trials.passed() == [:water]
  seen = stay(edit world, :ice, 60)
  expect seen.earned_mark() and 0.0 < seen.last_unmarked == seen.last_unwell
}

test "a mark that was hidden when its leg was left comes back with it" {
  set_time_limit(120s)
  var world = after_a_minute(Design.side_by_side.vessels(), :sand)
  world.move_to(:ice)
  expect world.trials.passed().is_empty()
  left = world.marked_leg()
  world.set_vessels(Design.far_apart.vessels())
  world.move_to(:water)

  world.return_to(left)
  expect world.trials.passed() == [:ice]
}

// Wide open, this bypass takes so much blood from the foot that the duck never cools enough to
// shut it.
test "a mark is lost if the duck comes back in a state that it can't get out of" {
  set_time_limit(120s)
  var world = after_a_minute(bypassed(Design.side_by_side.vessels(), 14, 12), :ice)
  expect stay(edit world, :bath, 90).earned_mark()
  _ = stay(edit world, :sand, 120)
  seen = stay(edit world, :bath, 60)
  expect seen.first_marked is none and seen.last_unwell > 59.0
  _ = stay(edit world, :ice, 30)
  expect world.trials.passed() == [:ice]
}

test "a leg that's returned to loses the mark where the duck stands, if this visit fails" {
  set_time_limit(120s)
  var world = after_a_minute(bypassed(Design.side_by_side.vessels(), 14, 12), :ice)
  expect stay(edit world, :bath, 90).earned_mark()
  left = world.marked_leg()
  world.set_vessels(Design.side_by_side.vessels())
  _ = stay(edit world, :sand, 120)
  world.move_to(:bath)

  world.return_to(left)
  expect stay(edit world, :bath, 60).first_marked is none
  expect left.marks == [:ice, :bath] and world.marked_leg().marks == [:ice]
}

test "a fresh duck with a leg that had all five marks keeps them, wherever it stands" {
  set_time_limit(120s)
  place = Place.all[each(0..5)]
  drawn = winner()
  var world = World.resume(MarkedLeg { vessels: drawn, marks: Place.all }, place)
  expect world.bird == Bird(drawn, place)
  seen = stay(edit world, place, 180)
  expect max(seen.last_unmarked, seen.last_unwell) < 90.0 and world.trials.passed() == Place.all
}

// A search added these little side loops one at a time, to put off the moment when the bypass
// sticks wide open in the bath. That now comes after the copy's 17 minutes are up.
fn slow_to_tip() -> Vessels {
  loops: List<(Kind, List<(Int, Int)>)> = [
    (:vessel, [(11, 16), (12, 17), (12, 16)]),
    (:bypass, [(0, 8), (1, 8), (0, 9)]),
    (:vessel, [(-1, 6), (-2, 7), (-1, 7)]),
    (:bypass, [(0, 10), (1, 10), (0, 11)]),
    (:vessel, [(13, 19), (12, 20), (13, 20)]),
    (:vessel, [(-1, 4), (-2, 5), (-1, 5)]),
    (:bypass, [(11, 16), (11, 15), (12, 16)]),
    (:vessel, [(1, 15), (1, 16), (0, 16)]),
    (:vessel, [(0, 11), (1, 11), (0, 12)]),
    (:bypass, [(7, 20), (6, 21), (7, 21)]),
    (:vessel, [(5, 15), (6, 15), (6, 16)]),
    (:bypass, [(8, 21), (8, 22), (9, 21)]),
    (:vessel, [(0, 9), (1, 9), (0, 10)]),
    (:vessel, [(-1, 14), (-2, 15), (-1, 15)]),
    (:vessel, [(6, 24), (6, 25), (7, 24)]),
    (:vessel, [(7, 20), (8, 20), (8, 21)]),
  ]

  var drawn = bypassed(Design.side_by_side.vessels(), 11, 13)
  for (kind, corners) in loops { drawn = with_line(drawn, kind, corners) }
  drawn
}

test "a mark is lost if the duck pants after all, once its copy has stopped" {
  set_time_limit(600s)
  var world = after_a_minute(slow_to_tip(), :ice)
  expect stay(edit world, :bath, 17 * 60, speed: 4).earned_mark()

  // It ends up panting on and off, and the mark doesn't come back in between.
  _ = stay(edit world, :bath, 3 * 60, speed: 4)
  seen = stay(edit world, :bath, 30)
  expect seen.last_unwell > 29.0
  expect seen.first_marked is none and world.trials.verdict() == :ends_unwell

  _ = stay(edit world, :ice, 30)
  expect world.trials.passed() == [:ice]
}

// These families each have legs on both sides of a limit. A bypass leaves the artery at one row and
// reaches the skin at another. A shunt is a bypass straight across to the vein.
type Row = Int where 2 <= it <= 16
type Pairs = one | two
type Leg = bypassed(Pairs, Row, Row) | shunted(Pairs, Row) | crossing(Row)

fn Leg.vessels(self) -> Vessels {
  match self {
    :bypassed(pairs, from, to) => bypassed(pairs.design().vessels(), from, to)
    :shunted(pairs, row) => with_line(pairs.design().vessels(), :bypass, [(-1, row), (0, row)])
    :crossing(row) => crossing_at(row)
  }
}

fn Pairs.design(self) -> Design {
  if self == :one { :side_by_side } else { :two_pairs }
}

// Leaves the duck in a place for ten minutes, and holds the mark to what becomes of it.
fn expect_true_mark(edit world: World, place: Place, speed: Int) {
  seen = stay(edit world, place, 600, speed)
  if seen.first_marked is some(first) { expect seen.last_unwell < first }

  body = celsius(world.bird.heat.body_temperature())
  has_room = 40.73 < body < 41.67 and coldest_toe(world.bird) > 0.3
  if has_room and seen.last_unwell < 90.0 { expect seen.earned_mark() }
}

test "a mark shows just where the duck stays well, for any leg from anywhere" (
  drawn: Leg,
  from: Place,
  to: Place,
  seconds_before: u8,
  is_hurrying: Bool,
) {
  set_time_limit(600s)
  var world = World()
  world.set_vessels(drawn.vessels())
  _ = stay(edit world, from, seconds_before, speed: 4)
  expect_true_mark(edit world, to, if is_hurrying { 4 } else { 1 })
}

// Drawn legs are seldom close to a limit, so these two walk across the limits.
test "a mark on the sand is true for bypasses from too short to long enough" {
  set_time_limit(600s)
  drawn = Leg.bypassed(each(Pairs.one, Pairs.two), Row(each(13..=16)), Row(each(11..=14)))
  var world = after_a_minute(drawn.vessels(), :ice)
  expect_true_mark(edit world, :sand, 4)
}

test "a mark in the polar night is true for legs from too leaky to too thrifty" {
  set_time_limit(600s)
  var world = after_a_minute(crossing_at(each(2..=14)), each(Place.sand, Place.water))
  expect_true_mark(edit world, :polar, 4)
}

test "a mark is true when the duck comes back to it from somewhere else" {
  set_time_limit(600s)
  drawn = Leg.bypassed(each(Pairs.one, Pairs.two), Row(each(14, 16)), 12)
  place = each(Place.ice, Place.bath)
  var world = after_a_minute(drawn.vessels(), :water)
  expect stay(edit world, place, 90, speed: 4).earned_mark()
  _ = stay(edit world, :sand, 90, speed: 4)
  expect_true_mark(edit world, place, 4)
}

// ## The trouble that the advice names

// A world, beside a diary of how its duck has been at every tick since the page last forgot.
data Watch { world: World, now: MonotonicTime, diary: List<(MonotonicTime, Health)> = [] }

const worst_first: List<Health> = [:no_circuit, :starved_toe, :shivering, :panting, :frozen_toe]

fn Watch.expect_worst_trouble(edit self) {
  now = @now
  @diary.retain(((then, _)) => now - then <= 2s)
  had = @diary.map(((_, state)) => state) + [health.of(@world.bird)]
  expect @world.trouble(@now) == (worst_first.first_where(state => had.has(state)) else :well)
}

fn Watch.look_for(edit self, steps: Int, speed: Int) {
  var twin = copy @world.bird
  for _ in 0..steps {
    @now += 1s / steps_per_second
    @world.step(speed, @now)
    for _ in 0..2 * speed {
      twin.tick()
      @diary.push((@now, health.of(twin)))
    }

    if @world.trials.passed().has(twin.place) { @diary.clear() }
    @expect_worst_trouble()
  }

  expect twin == @world.bird
}

// No steps are taken during a gap, as when the tab is hidden.
type Event = visit(Place) | draw(Leg) | choose(Design) | gap(fiftieths: u8)
type Events = List<(Event, u8, Bool)> where it.size <= 6

test "the trouble named is the worst of the last two seconds, whatever is done" (events: Events) {
  set_time_limit(600s)
  var watch = Watch { world: World(), now: Clock.monotonic() }
  for (event, tenths, is_hurrying) in events {
    before = copy watch.world.bird
    match event {
      :visit(place) => watch.world.move_to(place)
      :draw(drawn) => watch.world.set_vessels(drawn.vessels())
      :choose(design) => watch.world.set_vessels(design.vessels())
      :gap(fiftieths) => watch.now += 20ms * Int(fiftieths)
    }

    after = watch.world.bird
    if after.place != before.place or after.blood.vessels != before.blood.vessels {
      watch.diary.clear()
    }

    watch.expect_worst_trouble()
    watch.look_for(6 * Int(tenths), if is_hurrying { 4 } else { 1 })
  }
}

// Each journey has the duck go from one trouble to another, or get over one.
test "the trouble named is the worst of the last two seconds, on every journey" {
  set_time_limit(600s)
  drawn = each(Leg.bypassed(:one, 16, 13), Leg.crossing(4), Leg.crossing(13), Leg.shunted(:one, 5))
  speed = each(1, 4)
  var watch = Watch { world: after_a_minute(drawn.vessels(), :water), now: Clock.monotonic() }
  for place in [Place.sand, :polar, :bath, :ice] {
    watch.world.move_to(place)
    watch.diary.clear()
    watch.look_for(60 * steps_per_second / speed, speed)
  }
}

// ## Pausing

type Deed = visit(Place) | draw(Leg) | choose(Design) | nothing
type Deeds = List<(Deed, u8, Bool)> where it.size <= 6

fn Deed.apply(self, edit world: World) {
  match self {
    :visit(place) => world.move_to(place)
    :draw(drawn) => world.set_vessels(drawn.vessels())
    :choose(design) => world.set_vessels(design.vessels())
    :nothing => {}
  }
}

test "a duck lives the same whether things are done to it in a pause or not" (deeds: Deeds) {
  set_time_limit(600s)
  earlier = MarkedLeg { vessels: Design.side_by_side.vessels(), marks: [:water] }
  var paused = World.resume(earlier, :ice)
  var never_paused = copy paused
  for (deed, steps, is_hurrying) in deeds {
    paused.set_paused(true)
    run_for(edit paused, 1)
    deed.apply(edit paused)
    run_for(edit paused, 1, speed: 4)
    paused.set_paused(false)
    deed.apply(edit never_paused)

    for _ in 0..Int(steps) {
      paused.step(if is_hurrying { 4 } else { 1 })
      never_paused.step(if is_hurrying { 4 } else { 1 })
    }

    expect paused.bird == never_paused.bird and paused.time == never_paused.time
    expect paused.trials.passed() == never_paused.trials.passed()
    expect paused.trials.verdict() == never_paused.trials.verdict()
  }
}

// The steps that had blood and are still open, less any that nothing leads to or on from, until
// none of those is left. This doesn't use the circuits.
fn on_whole_paths(had: Flows, drawn: Vessels) -> Flows {
  var left = copy had
  left.retain(((from, to), _) => drawn.is_open(from, to, 0))
  loop {
    steps = left.keys()
    (starts, ends) = (Set.of(steps.map(step => step.0)), Set.of(steps.map(step => step.1)))
    left.retain(((from, to), _) => {
      (leg.is_artery(from) or ends.has(from)) and (leg.is_vein(to) or starts.has(to))
    })

    if left.size == steps.size { return left }
  }
}

// A thermometer reads somewhere among the streams that pass it, and nothing if there are none.
fn expect_among(reading: F64?, world: World, shown: Flows, rows: (Int, Int)) {
  passing = shown.keys().filter(((from, to)) => (grid.row_of(from), grid.row_of(to)) == rows)
  streams = passing.map(step => celsius(world.bird.heat.cells[step.0]))
  expect (reading is none) == streams.is_empty()
  read = reading else return
  expect streams.any(stream => stream <= read) and streams.any(stream => stream >= read)
}

test "whatever is drawn or erased in a pause, blood shows on just the whole paths that had it" (
  seed: u16,
  density: u8,
  design: Design,
) {
  set_time_limit(600s)
  var rng = random.new(seed), drawn = tangle(seed, density / 2)
  for line in design.lines() { drawn.draw(line.cells, :vessel) }
  var world = World.resume(MarkedLeg { vessels: drawn, marks: [] }, :ice)
  for _ in 0..10 { world.step() }
  had = world.flows()
  world.set_paused(true)

  for _ in 0..6 {
    if not had.is_empty() { drawn.erase(had.keys()[rng.below(had.size)].0) }
    for border, kind in tangle(u16(rng.below(60_000)), 20).pieces {
      drawn.draw([border.first, border.second], kind)
    }

    world.set_vessels(drawn)
    expected = on_whole_paths(had, drawn)
    expect world.flows() == expected

    wet = Set.of(expected.keys().flat_map(((from, to)) => [from, to]))
    (by_cell, figures) = (world.flow_by_cell(), world.figures())
    expect grid.cells.all(cell => (by_cell[cell] > 0) == wet.has(cell))
    expect figures.toes.map(toe => toe.has_blood)
      == leg.toes.map(tip => leg.cells.any(at => wet.has(at) and grid.steps_between(at, tip) <= 3))
    for gauge in figures.gauges {
      expect_among(gauge.down, world, expected, (gauge.y - 1, gauge.y))
      expect_among(gauge.up, world, expected, (gauge.y, gauge.y - 1))
    }
  }
}
