import random
import ./designs { Design }
import ./samples { bypassed, runner_up, short_loop, winner, with_line }
import ./units { celsius }

fn everywhere(drawn: Vessels) -> List<Outcome> { Place.all.map(place => outcome(drawn, place)) }

fn findings(drawn: Vessels) -> List<Finding> { everywhere(drawn).map(found => found.finding) }

test "vessels side by side suit the ice and the water, and lose little anywhere" {
  set_time_limit(120s)
  found = everywhere(Design.side_by_side.vessels())
  expect found.map(it => it.finding) == [:stays_well, :panting, :stays_well, :panting, :frozen_toe]
  expect found.map(it => "{it.leg_loss}") == ["1.68", "0.19", "1.72", "1.76", "1.81"]
  expect found[0].body == 41.0 and found[0].coldest_toe == 1.4
  expect found[4].body == 40.9 and found[4].coldest_toe == -1.4
  expect [3, 7, 11].map(k => found[0].down[k]) == [32.2, 24.0, 16.0]
  expect [3, 7, 11].map(k => found[0].up[k]) == [28.0, 19.8, 12.0]
}

test "vessels far apart only suit the bath, and their blood comes home cold" {
  set_time_limit(120s)
  found = everywhere(Design.far_apart.vessels())
  expect found.map(it => it.finding) == [:shivering, :panting, :shivering, :stays_well, :shivering]
  expect found[3].leg_loss == 6.83
  expect (found[0].down[11], found[0].up[11]) is (some(down), some(up)) and down - up > 20.0
}

test "a vessel that runs level puts no spike in the graph" {
  set_time_limit(120s)
  vein = outcome(samples.level_vein(), :ice)
  expect vein.finding == :shivering and vein.leg_loss == 4.95
  expect vein.down[6..9] == [33.4, 32.5, 31.7]

  artery = outcome(samples.level_artery(), :ice)
  expect artery.up[6..9] == [16.4, 15.6, 14.7] and artery.down[7] == 38.2
}

test "the worst trouble is named, and there's no reading where no blood passes" {
  set_time_limit(120s)
  for found in everywhere(Vessels {}) {
    expect found.finding == :no_circuit and (found.down + found.up).all(it => it is none)
  }

  for found in everywhere(short_loop()) {
    expect found.finding == :starved_toe
    for line in [found.down, found.up] {
      expect line[..8].all(it => it is not none) and line[8..].all(it => it is none)
    }
  }

  expect outcome(short_loop(), :ice).coldest_toe < 0.0
}

test "panting on and off is panting, and only just not panting is too close to call" {
  set_time_limit(120s)
  expect outcome(bypassed(Design.side_by_side.vessels(), 16, 13), :sand).finding == :panting
  expect outcome(bypassed(Design.two_pairs.vessels(), 16, 14), :sand).finding == :too_close
}

test "two legs stay well everywhere, and a stray piece changes no figure on the ice" {
  set_time_limit(120s)
  for drawn in [winner(), runner_up()] { expect findings(drawn).all(it => it == :stays_well) }
  expect outcome(runner_up(), :ice).leg_loss == 3.02

  // The mean is 2.716 W, which rounds up.
  expect outcome(winner(), :ice).leg_loss == 2.72
  expect outcome(with_line(winner(), :vessel, [(3, 8), (3, 9)]), :ice) == outcome(winner(), :ice)
}

test "the order in which pieces were drawn doesn't reach the test" (seed: u8) {
  var rng = random.new(seed)
  var pieces = leg.borders.filter(_ => rng.below(3) == 0).map(border => {
    (border, if rng.below(4) == 0 { vessels.Kind.bypass } else { :vessel })
  })

  first = Vessels { pieces: Map.of(pieces, piece => piece) }
  rng.shuffle(edit pieces)
  second = Vessels { pieces: Map.of(pieces, piece => piece) }
  expect second.in_order() == second
  expect second.in_order().pieces.keys() == first.in_order().pieces.keys()
}

// ## Against a plain model

// A bird is run for just as long as the test's was, and its last stretch is written down in full.
test "the figures are those of a fresh bird's last stretch, even if its bypass never holds still" {
  set_time_limit(120s)
  drawn = bypassed(each(Design.side_by_side, Design.two_pairs).vessels(), 16, each(13, 15))
  place = each(Place.sand, Place.bath, Place.polar)
  ticks = Exam.run(Bird(drawn.in_order(), place)).forecast.reached

  // Stretches begin at 20 seconds, and then each time that the bird is half as old again.
  var start = 20 * ticks_per_second
  while start + start / 2 < ticks { start += start / 2 }

  var bird = Bird(drawn, place), watts = List<F64>(), bodies = List<F64>(), toes = List<F64>()
  for tick in 1..=ticks {
    bird.tick()
    if tick < start { continue }
    watts.push(units.watts(bird.losing.leg))
    bodies.push(celsius(bird.heat.body_temperature()))
    for tip in leg.toes { toes.push(celsius(bird.heat.cells[tip])) }
  }

  found = outcome(drawn, place)
  expect "{found.leg_loss}" == (watts.sum() / F64(watts.size)).to_fixed(2)
  expect "{found.body}" == (bodies.sum() / F64(bodies.size)).to_fixed(1)
  expect toes.min()?.to_fixed(1) == "{found.coldest_toe}"
  for gauge in readings.Readings.of(bird).gauges {
    expect gauge.down?.to_fixed(1) == found.down[gauge.y - 1].map(it => "{it}")
    expect gauge.up?.to_fixed(1) == found.up[gauge.y - 1].map(it => "{it}")
  }
}
