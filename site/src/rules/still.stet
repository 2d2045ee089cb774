// What's shown of a paused bird, whose vessels may have changed since. It has the blood and the
// figures that it had `then`, but only from the whole paths that are still unbroken `now`.
import ./bird { Bird }
import ./circulation { Circuit, Circulation, goes, is_complete, keeps_to, never_repeats }
import ./grid { Cell }
import ./health { is_fed }
import ./leg
import ./pressure { Flows }
import ./readings { Books, Readings }
import ./shown { Shown }

pub fn show(then: Bird, now: Circulation) -> Shown {
  spec blood = remaining(then.blood, now)
  claim identical(result.bird, then)
  claim every step, flow in result.flows { then.blood.flows().get(step) == flow }
  claim if has_no_cut(then.blood, now) { result.flows == then.blood.flows() }

  // Every circuit of a Circulation is a complete path through its vessels.
  claim every (from, to), _ in result.flows {
    any circuit in blood.circuits { goes(circuit.path, from, to) }
  }

  // A path that shows any blood shows it all the way from the heart and back.
  claim every circuit in blood.circuits { keeps_to(circuit.path, result.flows) }

  claim result.flow_by_cell.size == grid.cell_count
  claim every cell: Cell {
    result.flow_by_cell[cell]
      == if blood.circuits.any(circuit => circuit.path.has(cell)) {
        then.blood.flow_by_cell()[cell]
      } else {
        0
      }
  }

  // The heat's figures stay as they were, and a toe or a thermometer has blood where some remains.
  claim if result.figures() returns figures {
    figures.books == Books.of(then.heat)
      and figures.making == then.making
      and figures.losing == then.losing
      and figures.toes.map(toe => toe.has_blood) == leg.toes.map(tip => is_fed(tip, blood))
      and every gauge in figures.gauges { gauge.reads_just(blood.circuits) }
  }

  claim if result.figures() returns figures {
    if Readings.of(then) returns had {
      identical(figures.body, had.body)
        and if has_no_cut(then.blood, now) { identical(figures, had) }
    }
  }

  left = remaining(then.blood, now)
  Shown {
    bird: then,
    flows: flows_within(then.blood, left),
    flow_by_cell: flow_by_cell_within(then.blood, left),
    remaining: left,
  }
}

// Wherever any blood remains, it shows as fast as it was going.
fn flows_within(then: Circulation, left: Circulation) -> Flows {
  proved require every circuit in left.circuits { keeps_to(circuit.path, then.flows()) }
  claim every circuit in left.circuits { keeps_to(circuit.path, result) }

  still_flowing = left.flows()
  var kept = then.flows()
  kept.retain((step, _) => still_flowing.has(step))
  prove every step, _ in still_flowing { then.flows().has(step) }
  prove every step, _ in still_flowing { kept.has(step) }
  kept
}

fn flow_by_cell_within(then: Circulation, left: Circulation) -> List<Int> {
  (had, still_flowing) = (then.flow_by_cell(), left.flow_by_cell())
  List.filled_by(had.size, cell => if still_flowing[cell] > 0 { had[cell] } else { 0 })
}

// ## The blood that remains

// Each whole path along which blood was flowing `then`, and which is still unbroken `now`.
pub fn remaining(then: Circulation, now: Circulation) -> Circulation {
  claim identical(result.vessels, now.vessels) and result.opening == now.opening
  claim every circuit in result.circuits { keeps_to(circuit.path, then.flows()) }
  claim every circuit in then.circuits {
    if is_complete(circuit.path, now.vessels, now.opening) { result.circuits.has(circuit) }
  }

  claim if has_no_cut(then, now) { result.circuits == then.circuits }

  had = then.flows()
  var circuits = then.circuits.filter(circuit => is_open_along(now, circuit.path))
  if circuits.size == then.circuits.size { return now.with_circuits(circuits) }

  // Where streams meet and part again, a whole path can begin as one circuit and end as another.
  unbroken = unbroken_part(had, now)
  var covered = Set<(Cell, Cell)>()
  for circuit in circuits { add_steps(edit covered, circuit.path) }
  for (from, to), _ in unbroken {
    if covered.has((from, to)) { continue }
    circuit = circuit_through(now, unbroken, from, to) else panic("blood never flows in a ring")
    add_steps(edit covered, circuit.path)
    circuits.push(circuit)
  }

  now.with_circuits(circuits)
}

pub spec fn has_no_cut(then: Circulation, now: Circulation) -> Bool {
  every circuit in then.circuits { is_complete(circuit.path, now.vessels, now.opening) }
}

fn is_open_along(now: Circulation, path: [Cell]) -> Bool {
  every k in 1..path.size { now.vessels.is_open(path[k - 1], path[k], now.opening) }
}

fn add_steps(edit steps: Set<(Cell, Cell)>, path: [Cell]) {
  for k in 1..path.size { _ = steps.add((path[k - 1], path[k])) }
}

// The steps that are open, and that open steps lead to from an artery, and on from to a vein.
fn unbroken_part(take flows: Flows, now: Circulation) -> Flows {
  claim every step, _ in result { (old flows).has(step) }

  flows.retain(((from, to), _) => now.vessels.is_open(from, to, now.opening))
  supplied = spread_from(leg.arteries, (at, next) => flows.has((at, next)))
  drained = spread_from(leg.veins, (at, next) => flows.has((next, at)))
  flows.retain(((from, to), _) => supplied.has(from) and drained.has(to))
  flows
}

fn spread_from(ends: [Cell], can_step: fn(Cell, Cell) -> Bool) -> Set<Cell> {
  var reached = Set<Cell>(), waiting: List<Cell> = ends
  loop {
    at = waiting.pop() else return reached
    if reached.add(at) {
      waiting.extend(grid.neighbors(at).filter(next => can_step(at, next)))
    }
  }
}

// Follows the most flow up from one step to an artery, and down from it to a vein.
fn circuit_through(now: Circulation, flows: Flows, from: Cell, to: Cell) -> Circuit? {
  claim if result is some(found) {
    is_complete(found.path, now.vessels, now.opening) and keeps_to(found.path, flows)
  }

  if not (flows.has((from, to)) and now.vessels.is_open(from, to, now.opening)) { return none }
  var start: List<Cell> = [from, to]
  while not leg.is_artery(start[0]) {
    invariant start.size > 0 and never_repeats(start) and keeps_to(start, flows)
    invariant is_open_along(now, start)

    at = start[0]
    ways = grid.neighbors(at).filter(before => {
      flows.has((before, at))
        and now.vessels.is_open(before, at, now.opening)
        and not start.has(before)
    })

    start.insert(0, try ways.max_by(before => flows[(before, at)]))
  }

  path = circulation.follow_most_flow(now.vessels, now.opening, flows, start)
  if not leg.is_vein(path[path.size - 1]) { return none }
  Circuit { flow: try circulation.least_flow(flows, path), path }
}
