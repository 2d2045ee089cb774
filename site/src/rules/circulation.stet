// Where blood flows. It only ever moves along Circuits, and each is a complete path from the heart
// back to the heart.
import ./grid { Cell }
import ./heat { whole }
import ./leg
import ./pressure { Flows }
import ./vessels { Opening, Vessels }

// The share of a cell's blood that moves on to the next in one tick, out of `whole`.
pub type Flow = Int where 0 < it <= whole

pub data Circuit { path: List<Cell>, flow: Flow }

pub spec fn never_repeats(path: [Cell]) -> Bool {
  every later in 0..path.size {
    every earlier in 0..later { path[earlier] != path[later] }
  }
}

// The path starts at an artery, and goes from neighbor to neighbor by vessels that are open.
spec fn leads_from_heart(path: [Cell], drawn: Vessels, opening: Opening) -> Bool {
  path.size > 0
    and leg.is_artery(path[0])
    and never_repeats(path)
    and every k in 1..path.size { drawn.is_open(path[k - 1], path[k], opening) }
}

spec fn is_complete(path: [Cell], drawn: Vessels, opening: Opening) -> Bool {
  leads_from_heart(path, drawn, opening) and leg.is_vein(path[path.size - 1])
}

// Blood flows along each step of the path, and the same way.
pub spec fn keeps_to(path: [Cell], flows: Flows) -> Bool {
  every k in 1..path.size { flows.has((path[k - 1], path[k])) }
}

// Circuits can share vessels, and their flows add up there.
pub type Circulation {
  pub readonly vessels: Vessels,
  pub readonly opening: Opening,
  pub readonly circuits: List<Circuit>,
}
  claim every circuit in @circuits { is_complete(circuit.path, @vessels, @opening) }

// Splits the flows that the pressures call for into circuits. Rounding leaves a few drops that lead
// nowhere, and those don't flow.
pub fn Circulation.new(drawn: Vessels, opening: Opening) -> Circulation {
  claim identical(result.vessels, drawn) and result.opening == opening

  var left = pressure.flows(drawn, opening), circuits = List<Circuit>()
  for artery in leg.arteries {
    loop {
      path = follow_most_flow(drawn, opening, left, [artery])
      flow = take_flow(edit left, path) else break
      if leg.is_vein(path[path.size - 1]) { circuits.push(Circuit { path, flow }) }
    }
  }

  Circulation { vessels: drawn, opening, circuits }
}

// Carries a path on downstream, until it comes to a vein or can go no farther.
fn follow_most_flow(drawn: Vessels, opening: Opening, left: Flows, start: [Cell]) -> List<Cell> {
  proved require leads_from_heart(start, drawn, opening) and keeps_to(start, left)
  claim leads_from_heart(result, drawn, opening) and keeps_to(result, left)

  var path: List<Cell> = start
  loop {
    at = path[path.size - 1]
    ways = grid.neighbors(at).filter(next => {
      left.has((at, next)) and drawn.is_open(at, next, opening) and not path.has(next)
    })

    if leg.is_vein(at) { return path }
    path.push(ways.max_by(next => left.get((at, next)) else 0) else return path)
  }
}

// As much as can flow along the whole path.
fn least_flow(flows: Flows, path: [Cell]) -> Flow? {
  Flow.of(min(try List.filled_by(path.size - 1, k => flows[(path[k], path[k + 1])]).min(), whole))
}

// Takes that much out of `left`.
fn take_flow(edit left: Flows, path: [Cell]) -> Flow? {
  flow = try least_flow(left, path)
  for k in 1..path.size {
    step = (path[k - 1], path[k])
    left[step] -= flow
    if left[step] == 0 { _ = left.swap_remove(step) }
  }

  flow
}

// What's left of this blood in the vessels that there are `now`. That's each whole path along which
// it was flowing, and which is still unbroken.
pub fn Circulation.left_in(self, now: Circulation) -> Circulation {
  claim identical(result.vessels, now.vessels) and result.opening == now.opening
  claim every circuit in result.circuits { keeps_to(circuit.path, @flows()) }
  claim every circuit in @circuits {
    if is_complete(circuit.path, now.vessels, now.opening) { result.circuits.has(circuit) }
  }

  claim if now.cuts_none_of(self) { result.circuits == @circuits }

  had = @flows()
  uncut = @circuits.filter(circuit => now.is_open_along(circuit.path))
  var left = Circulation { ..now, circuits: uncut }
  if uncut.size == @circuits.size { return left }

  // Where streams meet and part again, a whole path can begin as one circuit and end as another.
  unbroken = now.unbroken_part_of(had)
  var covered = Set.of(left.flows().keys())
  for (from, to), _ in unbroken {
    if covered.has((from, to)) { continue }
    circuit = now.circuit_through(unbroken, from, to) else panic("blood never flows in a ring")
    for k in 1..circuit.path.size { _ = covered.add((circuit.path[k - 1], circuit.path[k])) }
    left.circuits.push(circuit)
  }

  left
}

// The steps that are open, and that open steps lead to from an artery, and on from to a vein.
fn Circulation.unbroken_part_of(self, take flows: Flows) -> Flows {
  claim every step, _ in result { (old flows).has(step) }

  flows.retain(((from, to), _) => @vessels.is_open(from, to, @opening))
  supplied = spread_from(leg.arteries, (at, next) => flows.has((at, next)))
  drained = spread_from(leg.veins, (at, next) => flows.has((next, at)))
  flows.retain(((from, to), _) => supplied.has(from) and drained.has(to))
  flows
}

fn spread_from(ends: [Cell], can_step: fn(Cell, Cell) -> Bool) -> Set<Cell> {
  var reached = Set<Cell>(), waiting: List<Cell> = ends
  loop {
    at = waiting.pop() else return reached
    if reached.add(at) {
      waiting.extend(grid.neighbors(at).filter(next => can_step(at, next)))
    }
  }
}

// Follows the most flow up from one step to an artery, and down from it to a vein.
fn Circulation.circuit_through(self, flows: Flows, from: Cell, to: Cell) -> Circuit? {
  claim if result is some(found) {
    is_complete(found.path, @vessels, @opening) and keeps_to(found.path, flows)
  }

  if not (flows.has((from, to)) and @vessels.is_open(from, to, @opening)) { return none }
  var start: List<Cell> = [from, to]
  while not leg.is_artery(start[0]) {
    invariant start.size > 0 and never_repeats(start) and keeps_to(start, flows)
    invariant @is_open_along(start)

    at = start[0]
    ways = grid.neighbors(at).filter(before => {
      flows.has((before, at)) and @vessels.is_open(before, at, @opening) and not start.has(before)
    })

    start.insert(0, try ways.max_by(before => flows[(before, at)]))
  }

  path = follow_most_flow(@vessels, @opening, flows, start)
  if not leg.is_vein(path[path.size - 1]) { return none }
  Circuit { flow: try least_flow(flows, path), path }
}

fn Circulation.is_open_along(self, path: [Cell]) -> Bool {
  every k in 1..path.size { @vessels.is_open(path[k - 1], path[k], @opening) }
}

pub spec fn Circulation.cuts_none_of(self, earlier: Circulation) -> Bool {
  every circuit in earlier.circuits { is_complete(circuit.path, @vessels, @opening) }
}

// The flow from each cell to the next, over all the circuits.
pub fn Circulation.flows(self) -> Flows {
  claim every (from, to), flow in result {
    flow > 0 and any circuit in @circuits { goes(circuit.path, from, to) }
  }

  claim every circuit in @circuits {
    every k in 1..circuit.path.size { result.has((circuit.path[k - 1], circuit.path[k])) }
  }

  var sums = Flows()
  for circuit in @circuits {
    for k in 1..circuit.path.size {
      sums.get_or_insert((circuit.path[k - 1], circuit.path[k]), 0) += circuit.flow
    }
  }

  sums
}

pub spec fn goes(path: [Cell], from: Cell, to: Cell) -> Bool {
  any k in 1..path.size { path[k - 1] == from and path[k] == to }
}

// The flow through each cell of the grid.
pub fn Circulation.flow_by_cell(self) -> List<Int> {
  claim result.size == grid.cell_count
  claim every cell: Cell {
    (result[cell] > 0) == @circuits.any(circuit => circuit.path.has(cell))
  }

  var sums = List.filled(grid.cell_count, 0)
  for circuit in @circuits {
    for cell in circuit.path { sums[cell] += circuit.flow }
  }

  sums
}

pub fn Circulation.total_flow(self) -> Int { @circuits.sum(circuit => Int(circuit.flow)) }
