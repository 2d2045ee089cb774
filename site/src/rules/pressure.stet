// How much blood would take each vessel. They act like resistors, so a short or wide way takes more
// than a long or narrow one. circulation.stet decides what really flows.
import ./grid { Cell }
import ./leg
import ./vessels { Opening, Vessels }

// Resistances are in pieces of ordinary vessel. The body's own limits the flow in a short circuit.
const body_resistance = 14.0

// This is the flow through a resistance of 1, in the units of a Circuit's.
const heart_pressure = 760_000.0

// An open bypass carries this many times the blood of an ordinary vessel.
const bypass_width = 6.0

// The flow from one cell to another.
pub type Flows = Map<(Cell, Cell), Int>

data Pipe { from: Cell, to: Cell, conductance: F64 }

pub fn flows(drawn: Vessels, opening: Opening) -> Flows {
  pipes = open_pipes(drawn, opening)
  pressures = settle(pipes)
  leaving = outflows(pipes, pressures)
  scale = heart_pressure / (1.0 + body_resistance * leg.arteries.sum(artery => leaving[artery]))
  var found = Flows()
  for pipe in pipes {
    drop = pressures[pipe.from] - pressures[pipe.to]
    flow = (drop * pipe.conductance * scale).round().to_int_clamped()
    if flow > 0 { found[(pipe.from, pipe.to)] = flow }
    if flow < 0 { found[(pipe.to, pipe.from)] = -flow }
  }

  found
}

fn open_pipes(drawn: Vessels, opening: Opening) -> List<Pipe> {
  // A vessel's flow grows much faster than its width, so a bypass starts with a trickle.
  bypass = bypass_width * (F64(opening) / F64(vessels.fully_open)).powi(2)
  pipes = drawn.pieces.map((border, kind) => Pipe {
    from: border.first,
    to: border.second,
    conductance: if kind == :bypass { bypass } else { 1.0 },
  })

  pipes.filter(pipe => pipe.conductance > 0.0)
}

// How much more blood leaves each cell than enters it, at these pressures.
fn outflows(pipes: [Pipe], pressures: [F64]) -> List<F64> {
  var net = List.filled(grid.cell_count, 0.0)
  for pipe in pipes {
    flow = (pressures[pipe.from] - pressures[pipe.to]) * pipe.conductance
    net[pipe.from] += flow
    net[pipe.to] -= flow
  }

  net
}

// The same, but for the arteries and veins, where the heart makes up any difference.
fn imbalances(pipes: [Pipe], pressures: [F64]) -> List<F64> {
  var net = outflows(pipes, pressures)
  for cell in leg.arteries + leg.veins { net[cell] = 0.0 }
  net
}

// Finds the pressures at which no blood piles up in any cell, if the arteries are at 1 and the
// veins at 0. This is the method of conjugate gradients.
fn settle(pipes: [Pipe]) -> List<F64> {
  var pressures = grid.cells.map(cell => if leg.is_artery(cell) { 1.0 } else { 0.0 })
  var errors = imbalances(pipes, pressures), heading = copy errors
  for _ in 0..4 * leg.cells.size {
    error = dot(errors, errors)
    if error < 1e-18 { break }
    effect = imbalances(pipes, heading)
    distance = error / dot(heading, effect)
    for cell in leg.cells {
      pressures[cell] -= heading[cell] * distance
      errors[cell] -= effect[cell] * distance
    }

    momentum = dot(errors, errors) / error
    for cell in leg.cells { heading[cell] = errors[cell] + heading[cell] * momentum }
  }

  pressures
}

fn dot(a: [F64], b: [F64]) -> F64 { leg.cells.sum(cell => a[cell] * b[cell]) }
