import ./designs { Design }
import ./samples { cell, short_loop, tangle, with_line }
import ./units { celsius }
import ./vessels { Vessels }

fn settled(design: Design) -> Bird {
  var bird = Bird(design.vessels(), :ice)
  bird.run_for(5)
  bird
}

test "a path that's completed during a pause gets no blood, and changes no figure" {
  (then, now) = (settled(:empty), Circulation(Design.two_pairs.vessels(), 0))
  seen = show(then, now)
  expect seen.flows.is_empty() and seen.flow_by_cell.all(flow => flow == 0)
  expect seen.figures() == Readings.of(then)
}

test "another layout has no blood, even in the pieces that both have" {
  then = settled(:side_by_side)
  now = Circulation(each(Design.far_apart.vessels(), short_loop()), 0)
  seen = show(then, now)
  expect seen.flows.is_empty() and seen.flow_by_cell.all(flow => flow == 0)

  var expected = Readings.of(then)
  for edit toe in expected.toes { toe.has_blood = false }
  for edit gauge in expected.gauges { (gauge.down, gauge.up) = (none, none) }
  expect seen.figures() == expected
}

test "cutting one of two loops takes the blood from that loop and its toe alone" {
  then = settled(:two_pairs)
  var drawn = copy then.blood.vessels
  drawn.erase(cell(1, 8))
  now = Circulation(drawn, 0)
  (seen, left) = (show(then, now), Design.two_pairs.lines()[0].cells)
  expect seen.flows.keys() == then.blood.flows().keys().filter(step => left.has(step.0))
  expect grid.cells.all(at => (seen.flow_by_cell[at] > 0) == left.has(at))

  var expected = Readings.of(then)
  expected.toes[0].has_blood = false
  for edit gauge in expected.gauges {
    gauge.down = celsius(then.heat.cells[cell(-1, gauge.y - 1)])
    gauge.up = celsius(then.heat.cells[cell(0, gauge.y)])
  }

  expect seen.figures() == expected and expected.gauges != Readings.of(then).gauges
}

test "a thermometer keeps its reading just where an unbroken path still passes it" {
  var then = Bird(with_line(Design.side_by_side.vessels(), :vessel, [(-1, 8), (0, 8)]), :ice)
  then.run_for(5)
  seen = show(then, Circulation(short_loop(), 0)).figures()
  expect seen.gauges[..2] == Readings.of(then).gauges[..2]
  expect seen.gauges[2].down is none and seen.gauges[2].up is none
}

// The artery parts and meets again, and so does the vein. However the blood is split into circuits,
// some pair of cuts breaks them all, and still leaves a whole path.
test "a path that's unbroken keeps its blood, whichever way it goes at each fork" {
  var drawn = with_line(Vessels {}, :vessel, [(-2, 0), (-2, 12), (2, 12), (2, 6), (0, 1), (0, 0)])
  drawn = with_line(drawn, :vessel, [(-2, 3), (-3, 3), (-3, 6), (-2, 7)])
  drawn = with_line(drawn, :vessel, [(2, 11), (3, 10), (3, 7), (2, 7)])
  then = Bird(drawn, :ice)
  (artery, vein) = (each(-2, -3), each(2, 3))
  for cut in [cell(artery, 5), cell(vein, 9)] { drawn.erase(cut) }

  seen = show(then, Circulation(drawn, 0)).flow_by_cell
  expect seen[cell(-5 - artery, 5)] > 0 and seen[cell(5 - vein, 9)] > 0
  expect seen[cell(artery, 4)] == 0 and seen[cell(vein, 8)] == 0
}

test "new vessels that draw all the blood away from the toes haven't cut their path" {
  then = settled(:side_by_side)
  var drawn = copy then.blood.vessels
  for row in 1..=15 { drawn = with_line(drawn, :vessel, [(-1, row), (0, row)]) }
  now = Circulation(drawn, 0)
  expect not is_fed(leg.toes[0], now)
  seen = show(then, now)
  expect seen.flows == then.blood.flows() and seen.figures() == Readings.of(then)
}

// This doesn't use the circuits.
fn joined_to(drawn: Vessels, ends: [Cell]) -> List<Cell> {
  var reached = List<Cell>(), waiting: List<Cell> = ends
  loop {
    at = waiting.pop() else return reached
    if reached.has(at) { continue }
    reached.push(at)
    waiting.extend(grid.neighbors(at).filter(next => drawn.is_open(at, next, 0)))
  }
}

test "whatever is erased from a tangle, blood only shows between an artery and a vein" (
  seed: u16,
  density: u8,
  erased: u8,
) {
  set_time_limit(120s)
  var drawn = tangle(seed, density)
  for line in Design.two_pairs.lines() { drawn.draw(line.cells, :vessel) }
  then = Bird(drawn, :ice)
  for k in 0..Int(erased) / 8 {
    drawn.erase(leg.cells[(Int(seed) + 37 * k) % leg.cells.size])
  }

  (had, seen) = (then.blood.flows(), show(then, Circulation(drawn, 0)).flows)
  (supplied, drained) = (joined_to(drawn, leg.arteries), joined_to(drawn, leg.veins))
  for (from, to), flow in seen {
    expect drawn.is_open(from, to, 0) and supplied.has(from) and drained.has(to)
    expect had.get((from, to)) == flow
  }
}
