// The vessels that have been drawn. Each piece joins two neighboring cells, and has no direction of
// its own: the heart's pressure decides which way the blood goes.
import json { Json }
import ./grid { Border, Cell }
import ./leg

pub type Kind = vessel | bypass

// How far the bypasses are open. At 0 they're shut.
pub const fully_open = 8
pub type Opening = Int where 0 <= it <= fully_open

pub data Vessels { pieces: Map<Border, Kind> = Map() }

Kind is Json
Vessels is Json

pub fn Vessels.kind_between(self, a: Cell, b: Cell) -> Kind? {
  claim every border, kind in @pieces {
    if border.joins(a, b) { result == kind }
  }

  claim result is none or any border, _ in @pieces { border.joins(a, b) }

  @pieces.get(try grid.border_between(a, b))
}

// Whether blood can get straight from one cell to the other.
pub fn Vessels.is_open(self, a: Cell, b: Cell, opening: Opening) -> Bool {
  claim if result { grid.are_neighbors(a, b) }
  claim result
    == (@kind_between(a, b) == :vessel or (@kind_between(a, b) == :bypass and opening > 0))

  match @kind_between(a, b) else return false {
    :vessel => true
    :bypass => opening > 0
  }
}

pub fn Vessels.joined_to(self, cell: Cell) -> List<Cell> {
  grid.neighbors(cell).filter(next => @kind_between(cell, next) is not none)
}

pub fn Vessels.touches(self, cell: Cell) -> Bool { not @joined_to(cell).is_empty() }

pub fn Vessels.has_all(self, path: [Cell]) -> Bool {
  every k in 1..path.size { @kind_between(path[k - 1], path[k]) is not none }
}

pub fn Vessels.has_bypass(self) -> Bool { @pieces.any((_, kind) => kind == :bypass) }

pub fn Vessels.fit_the_leg(self) -> Bool {
  claim result == every border, _ in @pieces { is_in_leg(border) }

  @pieces.all((border, _) => leg.has(border.first) and leg.has(border.second))
}

// The blood's pressures are summed in floating point, piece by piece, so the order in which the
// pieces were drawn could tip a rounding. This has them in the leg's own order.
pub fn Vessels.in_order(self) -> Vessels {
  claim every border, kind in result.pieces { @pieces.get(border) == kind }
  claim every border in leg.borders { result.pieces.get(border) == @pieces.get(border) }

  Vessels.of_kinds(@kinds())
}

// What's drawn across each of the leg's borders.
fn Vessels.kinds(self) -> List<Kind?> { leg.borders.map(border => @pieces.get(border)) }

fn Vessels.of_kinds(kinds: [Kind?]) -> Vessels {
  var pieces = Map<Border, Kind>()
  for k, border in leg.borders {
    if kinds[k] is some(kind) { pieces[border] = kind }
  }

  Vessels { pieces }
}

pub proof fn have_one_order(first: Vessels, second: Vessels) {
  require first == second
  claim identical(first.in_order(), second.in_order())

  prove every border: Border { first.pieces.get(border) == second.pieces.get(border) }
  prove first.kinds() == second.kinds()
}

// Joins each cell to the next. A piece that's there already keeps its kind.
pub fn Vessels.draw(edit self, path: [Cell], kind: Kind) {
  claim every border, was in old @pieces { @pieces.get(border) == was }

  // Each new piece is a step of the path, and each step between neighbors in the leg has a piece.
  claim every border, now in @pieces {
    (old @pieces).has(border)
      or (now == kind
        and is_in_leg(border)
        and any k in 1..path.size { border.joins(path[k - 1], path[k]) })
  }

  claim every k in 1..path.size {
    if grid.border_between(path[k - 1], path[k]) is some(border) and is_in_leg(border) {
      @pieces.has(border)
    }
  }

  for k in 1..path.size {
    border = grid.border_between(path[k - 1], path[k]) else continue
    if leg.has(border.first) and leg.has(border.second) and not @pieces.has(border) {
      @pieces[border] = kind
    }
  }
}

spec fn is_in_leg(border: Border) -> Bool { leg.has(border.first) and leg.has(border.second) }

pub fn Vessels.erase(edit self, cell: Cell) {
  claim every border: Border {
    @pieces.get(border)
      == if border.first == cell or border.second == cell {
        none
      } else {
        (old @pieces).get(border)
      }
  }

  @pieces.retain((border, _) => border.first != cell and border.second != cell)
}
