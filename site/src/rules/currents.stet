// Where the warmth in each cell goes next. The sparks in the picture follow these odds, and have no
// effect on the bird.
import ./bird { Bird }
import ./grid { Cell }
import ./heat { degree }
import ./leg
import ./units { per_second }

// A shortcut is a hop from one stream of blood straight into another.
pub type Hop = downstream(Cell) | shortcut(Cell) | through_flesh(Cell) | to_heart | outside

// `rate` is the share of the cell's warmth that takes this hop in a second.
pub data Current { hop: Hop, rate: F64 }

// The currents out of each cell of the grid. Warmth is counted from just under the coldest cell.
pub fn by_cell(bird: Bird) -> List<List<Current>> {
  var currents = List.filled(grid.cell_count, List<Current>())
  add_blood(edit currents, bird)
  add_conduction(edit currents, bird)
  currents
}

fn add_blood(edit currents: [List<Current>], bird: Bird) {
  for (from, to), flow in bird.blood.flows() {
    currents[from].push(Current { hop: :downstream(to), rate: per_second(flow) })
  }

  flows = bird.blood.flow_by_cell()
  for vein in leg.veins {
    if flows[vein] > 0 {
      currents[vein].push(Current { hop: :to_heart, rate: per_second(flows[vein]) })
    }
  }
}

fn add_conduction(edit currents: [List<Current>], bird: Bird) {
  cells = bird.heat.cells
  floor = (leg.cells.map(cell => cells[cell]).min() else 0) - degree
  for wall in bird.contacts.walls {
    (a, b) = (wall.border.first, wall.border.second)
    (warm, cool) = if cells[a] > cells[b] { (a, b) } else { (b, a) }
    hop: Hop = if wall.parts_streams { :shortcut(cool) } else { :through_flesh(cool) }
    add(edit currents[warm], hop, wall.rate, cells[warm] - cells[cool], cells[warm] - floor)
  }

  for skin in bird.contacts.exposures {
    here = cells[skin.cell]
    add(edit currents[skin.cell], :outside, skin.rate, here - skin.outside, here - floor)
  }
}

fn add(edit currents: List<Current>, hop: Hop, rate: Int, drop: Int, warmth: Int) {
  if drop > 0 and rate > 0 {
    currents.push(Current { hop, rate: per_second(rate) * F64(drop) / F64(warmth) })
  }
}
