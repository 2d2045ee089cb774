import ./designs { Design }
import ./heat { whole }
import ./place { Place }

// The heat that leaves a cell in a tick by each way, worked out from what a tick's steps would
// move.
fn heat_leaving(bird: Bird, cell: Cell, warmth: Int) -> Map<Hop, Int> {
  var leaving = Map<Hop, Int>()
  for circuit in bird.blood.circuits {
    k = circuit.path.find(cell) else continue
    hop: Hop = if circuit.path.get(k + 1) is some(next) { :downstream(next) } else { :to_heart }
    leaving.get_or_insert(hop, 0) += warmth * circuit.flow / whole
  }

  here = bird.heat.cells[cell]
  for wall in bird.contacts.walls {
    if wall.border.first != cell and wall.border.second != cell { continue }
    other = Cell(wall.border.first + wall.border.second - cell)
    hop: Hop = if wall.parts_streams { :shortcut(other) } else { :through_flesh(other) }
    if bird.heat.cells[other] < here {
      leaving[hop] = heat.transferred(here, bird.heat.cells[other], wall.rate)
    }
  }

  for skin in bird.contacts.exposures {
    if skin.cell == cell and skin.outside < here {
      leaving[:outside] = heat.transferred(here, skin.outside, skin.rate)
    }
  }

  leaving
}

test "a spark's odds are those of the heat that really leaves its cell" {
  var bird = Bird(each(Design.far_apart, Design.bypassed).vessels(), each(Place.ice, Place.sand))
  bird.run_for(20)
  floor = (leg.cells.map(cell => bird.heat.cells[cell]).min() else panic("no leg")) - degree
  currents = by_cell(bird)
  for cell in leg.cells {
    warmth = bird.heat.cells[cell] - floor
    leaving = heat_leaving(bird, cell, warmth)
    expect currents[cell].size == leaving.size
    for current in currents[cell] {
      // Whole numbers round each circuit's share down by less than one.
      expect (current.rate * F64(warmth) / 120.0 - F64(leaving[current.hop])).abs() < 2.0
    }
  }
}
