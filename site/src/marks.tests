// When a World gives, hides and takes away a check mark, held to what becomes of the duck.
import ./rules/bird { Bird }
import ./rules/designs { Design }
import ./rules/place { Place }
import ./rules/readings
import ./rules/samples { Leg, Pairs, Row, bypassed, crossing_at, winner, with_line }
import ./rules/units { celsius }
import ./rules/vessels { Kind, Vessels }
import ./stays { after_a_minute, stay }
import ./world { World }

fn coldest_toe(bird: Bird) -> F64 {
  readings.toes(bird.heat, bird.blood).map(toe => toe.celsius).min() else panic("a duck has toes")
}

test "a leg that's good in four places gets no fifth mark before it pants on the sand" {
  set_time_limit(120s)
  speed = each(1, 4)
  var world = World()
  world.set_vessels(bypassed(Design.two_pairs.vessels(), 15, 12))
  for place in [Place.water, :bath, :polar, :ice] {
    expect stay(edit world, place, 300, speed).earned_mark()
  }

  expect stay(edit world, :sand, 300, speed).first_marked is none
  expect world.trials.shown_marks() == [:water, :bath, :polar, :ice]
  expect world.bird.reflexes.panting > 0
  expect celsius(world.bird.heat.body_temperature()).to_fixed(1) == "41.7"
}

test "a bypass that only puts off the panting gets no mark" {
  set_time_limit(120s)
  var world = after_a_minute(bypassed(Design.side_by_side.vessels(), 14, 12), :ice)
  expect stay(edit world, :sand, 300).first_marked is none
  expect world.bird.reflexes.panting > 0
}

test "a toe that's slow to freeze gets no mark" {
  set_time_limit(120s)
  var world = after_a_minute(crossing_at(13), :water)
  expect stay(edit world, :polar, 300).first_marked is none
  expect coldest_toe(world.bird).to_fixed(1) == "-0.2"
}

test "a duck that's slow to shiver gets no mark" {
  set_time_limit(120s)
  var world = after_a_minute(crossing_at(4), :sand)
  expect stay(edit world, :polar, 300).first_marked is none
  expect world.bird.reflexes.shivering > 0
}

test "one leg earns each of the five marks, from every other place" {
  set_time_limit(600s)
  (from, to) = (Place.all[each(0..5)], Place.all[each(0..5)])
  if from == to { return }
  var world = after_a_minute(winner(), from)
  expect stay(edit world, to, 300).earned_mark()
}

test "most marks show within 20 seconds of arriving" {
  set_time_limit(120s)
  drawn = winner()
  var journeys = 0, quick = 0
  for from in Place.all {
    settled = after_a_minute(drawn, from)
    for to in Place.all.filter(place => place != from) {
      var world = copy settled
      journeys += 1
      if stay(edit world, to, 20).first_marked is not none { quick += 1 }
    }
  }

  expect 2 * quick > journeys
}

test "a ready-made layout gets a mark in just the places that suit it, from every other place" {
  set_time_limit(600s)
  (design, suited): (Design, List<Place>) = each(
    (:far_apart, [:bath]),
    (:side_by_side, [:ice, :water]),
    (:bypassed, [:ice, :sand, :water, :bath]),
    (:two_pairs, [:ice, :water, :polar]),
  )

  (from, to) = (Place.all[each(0..5)], Place.all[each(0..5)])
  if from == to { return }
  var world = after_a_minute(design.vessels(), from)
  seen = stay(edit world, to, 300)
  expect if suited.has(to) { seen.earned_mark() } else { seen.first_marked is none }
}

test "a duck that ends up within 0.02 of shivering, or 0.2 of freezing, is too close to call" {
  set_time_limit(120s)
  (row, body, toe, is_close) = each(
    (5, 40.71, 4.1, true),
    (6, 40.74, 3.3, false),
    (11, 40.82, 0.5, false),
    (12, 40.83, 0.1, true),
  )

  var world = after_a_minute(crossing_at(row), :water)
  seen = stay(edit world, :polar, 300)
  expect seen.last_unwell < 1.0
  expect (celsius(world.bird.heat.body_temperature()) - body).abs() < 0.006
  expect (coldest_toe(world.bird) - toe).abs() < 0.05
  expect world.trials.verdict() == if is_close { :too_close } else { :stays_well }
  expect if is_close { seen.first_marked is none } else { seen.earned_mark() }
}

// ## Coming back

test "a mark is kept through a return visit, and only hidden while the duck gets its breath back" {
  set_time_limit(120s)
  var world = after_a_minute(Design.side_by_side.vessels(), :ice)
  _ = stay(edit world, :sand, 60)
  expect stay(edit world, :ice, 1).first_marked is none
  _ = stay(edit world, :sand, 10)
  expect world.trials.shown_marks() == [:ice]

  seen = stay(edit world, :ice, 30)
  expect seen.earned_mark() and 0.0 < seen.last_unmarked == seen.last_unwell
}

// The page may read the marks before the next step, which doesn't come while it has no GPU.
test "a mark is hidden from the moment that a panting duck comes back" {
  set_time_limit(120s)
  var world = after_a_minute(Design.side_by_side.vessels(), :ice)
  _ = stay(edit world, :sand, 60)
  expect world.trials.shown_marks() == [:ice] and world.bird.reflexes.panting > 0

  world.move_to(:ice)
  expect world.trials.shown_marks().is_empty()
}

test "a leg that's returned to has its marks, but none where the duck still shivers" {
  set_time_limit(120s)
  var world = after_a_minute(Design.side_by_side.vessels(), :water)
  _ = stay(edit world, :ice, 60)
  earlier = world.marked_leg()
  world.set_vessels(Design.far_apart.vessels())
  _ = stay(edit world, :ice, 30)

  world.return_to(earlier)
  expect world.bird.reflexes.shivering > 0 and world.trials.shown_marks() == [:water]
  seen = stay(edit world, :ice, 60)
  expect seen.earned_mark() and 0.0 < seen.last_unmarked == seen.last_unwell
}

test "a mark that was hidden when its leg was left comes back with it" {
  set_time_limit(120s)
  var world = after_a_minute(Design.side_by_side.vessels(), :sand)
  world.move_to(:ice)
  expect world.trials.shown_marks().is_empty()
  earlier = world.marked_leg()
  world.set_vessels(Design.far_apart.vessels())
  world.move_to(:water)

  world.return_to(earlier)
  expect world.trials.shown_marks() == [:ice]
}

// Wide open, this bypass takes so much blood from the foot that the duck never cools enough to
// shut it.
test "a mark is lost if the duck comes back in a state that it can't get out of" {
  set_time_limit(120s)
  var world = after_a_minute(bypassed(Design.side_by_side.vessels(), 14, 12), :ice)
  expect stay(edit world, :bath, 90).earned_mark()
  _ = stay(edit world, :sand, 120)
  seen = stay(edit world, :bath, 60)
  expect seen.first_marked is none and seen.last_unwell > 59.0
  _ = stay(edit world, :ice, 30)
  expect world.trials.shown_marks() == [:ice]
}

test "a leg that's returned to loses the mark where the duck stands, if this visit fails" {
  set_time_limit(120s)
  var world = after_a_minute(bypassed(Design.side_by_side.vessels(), 14, 12), :ice)
  expect stay(edit world, :bath, 90).earned_mark()
  earlier = world.marked_leg()
  world.set_vessels(Design.side_by_side.vessels())
  _ = stay(edit world, :sand, 120)
  world.move_to(:bath)

  world.return_to(earlier)
  expect stay(edit world, :bath, 60).first_marked is none
  expect earlier.marks == [:ice, :bath] and world.marked_leg().marks == [:ice]
}

// ## After the copy has stopped

// A search added these little side loops one at a time, to put off the moment when the bypass
// sticks wide open in the bath. That now comes after the copy's 17 minutes are up.
fn slow_to_tip() -> Vessels {
  loops: List<(Kind, List<(Int, Int)>)> = [
    (:vessel, [(11, 16), (12, 17), (12, 16)]),
    (:bypass, [(0, 8), (1, 8), (0, 9)]),
    (:vessel, [(-1, 6), (-2, 7), (-1, 7)]),
    (:bypass, [(0, 10), (1, 10), (0, 11)]),
    (:vessel, [(13, 19), (12, 20), (13, 20)]),
    (:vessel, [(-1, 4), (-2, 5), (-1, 5)]),
    (:bypass, [(11, 16), (11, 15), (12, 16)]),
    (:vessel, [(1, 15), (1, 16), (0, 16)]),
    (:vessel, [(0, 11), (1, 11), (0, 12)]),
    (:bypass, [(7, 20), (6, 21), (7, 21)]),
    (:vessel, [(5, 15), (6, 15), (6, 16)]),
    (:bypass, [(8, 21), (8, 22), (9, 21)]),
    (:vessel, [(0, 9), (1, 9), (0, 10)]),
    (:vessel, [(-1, 14), (-2, 15), (-1, 15)]),
    (:vessel, [(6, 24), (6, 25), (7, 24)]),
    (:vessel, [(7, 20), (8, 20), (8, 21)]),
  ]

  var drawn = bypassed(Design.side_by_side.vessels(), 11, 13)
  for (kind, corners) in loops { drawn = with_line(drawn, kind, corners) }
  drawn
}

test "a mark is lost if the duck pants after all, once its copy has stopped" {
  set_time_limit(600s)
  var world = after_a_minute(slow_to_tip(), :ice)
  expect stay(edit world, :bath, 17 * 60, speed: 4).earned_mark()

  // It ends up panting on and off, and the mark doesn't come back in between.
  _ = stay(edit world, :bath, 3 * 60, speed: 4)
  seen = stay(edit world, :bath, 30)
  expect seen.last_unwell > 29.0
  expect seen.first_marked is none and world.trials.verdict() == :ends_unwell

  _ = stay(edit world, :ice, 30)
  expect world.trials.shown_marks() == [:ice]
}

// ## Against ten minutes of the duck's life

// Leaves the duck in a place for ten minutes, and holds the mark to what becomes of it.
fn expect_true_mark(edit world: World, place: Place, speed: Int) {
  seen = stay(edit world, place, 600, speed)
  if seen.first_marked is some(first) { expect seen.last_unwell < first }

  body = celsius(world.bird.heat.body_temperature())
  has_room = 40.73 < body < 41.67 and coldest_toe(world.bird) > 0.3
  if has_room and seen.last_unwell < 90.0 { expect seen.earned_mark() }
}

test "a mark shows just where the duck stays well, for any leg from anywhere" (
  drawn: Leg,
  from: Place,
  to: Place,
  seconds_before: u8,
  is_hurrying: Bool,
) {
  set_time_limit(600s)
  var world = World()
  world.set_vessels(drawn.vessels())
  _ = stay(edit world, from, seconds_before, speed: 4)
  expect_true_mark(edit world, to, if is_hurrying { 4 } else { 1 })
}

// Drawn legs are seldom close to a limit, so these two walk across the limits.
test "a mark on the sand is true for bypasses from too short to long enough" {
  set_time_limit(600s)
  drawn = Leg.bypassed(each(Pairs.one, Pairs.two), Row(each(13..=16)), Row(each(11..=14)))
  var world = after_a_minute(drawn.vessels(), :ice)
  expect_true_mark(edit world, :sand, 4)
}

test "a mark in the polar night is true for legs from too leaky to too thrifty" {
  set_time_limit(600s)
  var world = after_a_minute(crossing_at(each(2..=14)), each(Place.sand, Place.water))
  expect_true_mark(edit world, :polar, 4)
}

test "a mark is true when the duck comes back to it from somewhere else" {
  set_time_limit(600s)
  drawn = Leg.bypassed(each(Pairs.one, Pairs.two), Row(each(14, 16)), 12)
  place = each(Place.ice, Place.bath)
  var world = after_a_minute(drawn.vessels(), :water)
  expect stay(edit world, place, 90, speed: 4).earned_mark()
  _ = stay(edit world, :sand, 90, speed: 4)
  expect_true_mark(edit world, place, 4)
}
