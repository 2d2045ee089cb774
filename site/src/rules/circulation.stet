// Where blood flows. It only ever moves along Circuits, and each is a complete path from the heart
// back to the heart.
import ./grid { Cell }
import ./heat { whole }
import ./leg
import ./pressure { Flows }
import ./vessels { Opening, Vessels }

// The share of a cell's blood that moves on to the next in one tick, out of `whole`.
pub type Flow = Int where 0 < it <= whole

pub data Circuit { path: List<Cell>, flow: Flow }

pub spec fn never_repeats(path: [Cell]) -> Bool {
  every later in 0..path.size {
    every earlier in 0..later { path[earlier] != path[later] }
  }
}

// The path starts at an artery, and goes from neighbor to neighbor by vessels that are open.
pub spec fn leads_from_heart(path: [Cell], drawn: Vessels, opening: Opening) -> Bool {
  path.size > 0
    and leg.is_artery(path[0])
    and never_repeats(path)
    and every k in 1..path.size { drawn.is_open(path[k - 1], path[k], opening) }
}

pub spec fn is_complete(path: [Cell], drawn: Vessels, opening: Opening) -> Bool {
  leads_from_heart(path, drawn, opening) and leg.is_vein(path[path.size - 1])
}

// Blood flows along each step of the path, and the same way.
pub spec fn keeps_to(path: [Cell], flows: Flows) -> Bool {
  every k in 1..path.size { flows.has((path[k - 1], path[k])) }
}

// Circuits can share vessels, and their flows add up there.
pub type Circulation {
  pub readonly vessels: Vessels,
  pub readonly opening: Opening,
  pub readonly circuits: List<Circuit>,
}
  claim every circuit in @circuits { is_complete(circuit.path, @vessels, @opening) }

// Splits the flows that the pressures call for into circuits. Rounding leaves a few drops that lead
// nowhere, and those don't flow.
pub fn Circulation.new(drawn: Vessels, opening: Opening) -> Circulation {
  claim identical(result.vessels, drawn) and result.opening == opening

  var left = pressure.flows(drawn, opening), circuits = List<Circuit>()
  for artery in leg.arteries {
    loop {
      path = follow_most_flow(drawn, opening, left, [artery])
      flow = take_flow(edit left, path) else break
      if leg.is_vein(path[path.size - 1]) { circuits.push(Circuit { path, flow }) }
    }
  }

  Circulation { vessels: drawn, opening, circuits }
}

// Carries a path on downstream, until it comes to a vein or can go no farther.
pub fn follow_most_flow(
  drawn: Vessels,
  opening: Opening,
  left: Flows,
  start: [Cell],
) -> List<Cell> {
  proved require leads_from_heart(start, drawn, opening) and keeps_to(start, left)
  claim leads_from_heart(result, drawn, opening) and keeps_to(result, left)

  var path: List<Cell> = start
  loop {
    at = path[path.size - 1]
    ways = grid.neighbors(at).filter(next => {
      left.has((at, next)) and drawn.is_open(at, next, opening) and not path.has(next)
    })

    if leg.is_vein(at) { return path }
    path.push(ways.max_by(next => left.get((at, next)) else 0) else return path)
  }
}

// As much as can flow along the whole path.
pub fn least_flow(flows: Flows, path: [Cell]) -> Flow? {
  Flow.of(min(try List.filled_by(path.size - 1, k => flows[(path[k], path[k + 1])]).min(), whole))
}

// Takes that much out of `left`.
fn take_flow(edit left: Flows, path: [Cell]) -> Flow? {
  flow = try least_flow(left, path)
  for k in 1..path.size {
    step = (path[k - 1], path[k])
    left[step] -= flow
    if left[step] == 0 { _ = left.swap_remove(step) }
  }

  flow
}

// The same vessels, with other blood in them.
pub fn Circulation.with_circuits(self, take circuits: List<Circuit>) -> Circulation {
  proved require every circuit in circuits { is_complete(circuit.path, @vessels, @opening) }
  claim identical(result.vessels, @vessels) and result.opening == @opening
  claim result.circuits == circuits

  Circulation { vessels: @vessels, opening: @opening, circuits }
}

// The flow from each cell to the next, over all the circuits.
pub fn Circulation.flows(self) -> Flows {
  claim every (from, to), flow in result {
    flow > 0 and any circuit in @circuits { goes(circuit.path, from, to) }
  }

  claim every circuit in @circuits {
    every k in 1..circuit.path.size { result.has((circuit.path[k - 1], circuit.path[k])) }
  }

  var sums = Flows()
  for circuit in @circuits {
    for k in 1..circuit.path.size {
      sums.get_or_insert((circuit.path[k - 1], circuit.path[k]), 0) += circuit.flow
    }
  }

  sums
}

pub spec fn goes(path: [Cell], from: Cell, to: Cell) -> Bool {
  any k in 1..path.size { path[k - 1] == from and path[k] == to }
}

// The flow through each cell of the grid.
pub fn Circulation.flow_by_cell(self) -> List<Int> {
  claim result.size == grid.cell_count
  claim every cell: Cell {
    (result[cell] > 0) == @circuits.any(circuit => circuit.path.has(cell))
  }

  var sums = List.filled(grid.cell_count, 0)
  for circuit in @circuits {
    for cell in circuit.path { sums[cell] += circuit.flow }
  }

  sums
}

pub fn Circulation.total_flow(self) -> Int { @circuits.sum(circuit => Int(circuit.flow)) }
