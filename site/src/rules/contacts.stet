// How readily heat crosses each surface in and around the leg. That depends on where the bird is
// and on where blood is flowing, so it's worked out again whenever either changes.
import ./circulation { Circulation }
import ./grid { Border, Cell }
import ./heat { Rate, degree }
import ./leg
import ./place { Place }
import ./units { rate }

// These are per second. Two streams of blood that touch have only their thin walls between them.
pub const through_flesh = 0.7
const between_streams = 4.0

// These are for one side of a cell, in still air. Skin is a fair insulator until blood flushes it.
const through_pale_skin = 0.008
const through_flushed_skin = 0.09

// Skin isn't fully flushed by a trickle, but it is by this much.
const flushing_flow = 6000

// `parts_streams` is true if blood flows on both sides of the wall, and not through it.
pub data Wall { border: Border, rate: Rate, parts_streams: Bool }

// `outside` is the temperature of what the cell touches.
pub data Exposure { cell: Cell, outside: Int, rate: Rate }

pub data Contacts { walls: List<Wall>, exposures: List<Exposure> }

pub fn Contacts.new(blood: Circulation, place: Place) -> Contacts {
  claim result.walls.map(side => side.border) == leg.borders
  claim result.exposures.map(skin => skin.cell)
    == leg.cells.filter(cell => leg.touches_ground(cell) or leg.bare_sides(cell) != 0)
  claim result.are_in(place)

  flows = blood.flow_by_cell()
  Contacts {
    walls: leg.borders.map(border => wall(border, blood, flows)),
    exposures: leg.cells.filter_map(cell => exposure(cell, place, flows[cell])),
  }
}

// The foot touches the place's ground, and the rest of the skin its air or water.
pub spec fn Contacts.are_in(self, place: Place) -> Bool {
  every skin in @exposures {
    skin.outside == degree * if leg.touches_ground(skin.cell) { place.ground } else { place.fluid }
  }
}

fn wall(border: Border, blood: Circulation, flows: [Int]) -> Wall {
  has_blood = flows[border.first] > 0 and flows[border.second] > 0
  parts_streams =
    has_blood and not blood.vessels.is_open(border.first, border.second, blood.opening)
  Wall {
    border,
    rate: rate(if parts_streams { between_streams } else { through_flesh }),
    parts_streams,
  }
}

fn exposure(cell: Cell, place: Place, flow: Int) -> Exposure? {
  claim (result is none) == (not leg.touches_ground(cell) and leg.bare_sides(cell) == 0)
  claim if result is some(skin) { skin.cell == cell }

  if leg.touches_ground(cell) {
    return Exposure { cell, outside: place.ground * degree, rate: rate(place.contact) }
  }

  sides = leg.bare_sides(cell)
  if sides == 0 { return none }
  flush = F64(min(flow, flushing_flow)) / F64(flushing_flow)
  skin = through_pale_skin + (through_flushed_skin - through_pale_skin) * flush
  Exposure { cell, outside: place.fluid * degree, rate: rate(skin * F64(sides) * place.draft) }
}
