// Legs that several files' tests use. A corner is a column, from the leg's middle, and a row.
import random
import ./designs { Design }
import ./grid { Cell }
import ./leg
import ./vessels { Kind, Vessels }

pub fn cell(across: Int, row: Int) -> Cell { grid.cell_at(across, row) else panic("off the grid") }

pub fn with_line(take drawn: Vessels, kind: Kind, corners: [(Int, Int)]) -> Vessels {
  drawn.draw(grid.line_through(corners), kind)
  drawn
}

// The bypass leaves the artery at one row, and reaches the skin at another.
pub fn bypassed(drawn: Vessels, from: Int, to: Int) -> Vessels {
  with_line(drawn, :bypass, [(-1, from), (-4, to), (-4, 0)])
}

// This stays well in all five places.
pub fn winner() -> Vessels { bypassed(Design.two_pairs.vessels(), 16, 15) }

// So does this, but its second vein leaves the artery sooner, and so it loses more on the ice.
pub fn runner_up() -> Vessels {
  var drawn = winner()
  for at in grid.line_through([(2, 3), (2, 2), (4, 1)]) { drawn.erase(at) }
  with_line(drawn, :vessel, [(2, 15), (2, 4), (4, 3), (4, 0)])
}

// This turns back halfway down the leg.
pub fn short_loop() -> Vessels {
  with_line(Vessels {}, :vessel, [(-2, 0), (-1, 0), (-1, 8), (0, 8), (0, 0)])
}

// One vessel, which goes round the toes as "Side by side" and "Far apart" do.
fn round_the_foot(down: List<(Int, Int)>, up: List<(Int, Int)>) -> Vessels {
  foot: List<(Int, Int)> = [
    (0, 19), (7, 24), (7, 20), (13, 22), (15, 21), (11, 18), (14, 18), (17, 17), (17, 16), (6, 16),
  ]

  with_line(Vessels {}, :vessel, down + foot + up)
}

// Each of these has a vessel that runs level across the leg, and so zigzags between rows 7 and 8.
pub fn level_vein() -> Vessels {
  round_the_foot(
    [(-2, 0), (-3, 0), (-3, 17)],
    [(3, 14), (3, 7), (2, 8), (1, 7), (0, 8), (-1, 7), (-1, 1), (0, 1), (0, 0)],
  )
}

pub fn level_artery() -> Vessels {
  round_the_foot(
    [(-2, 0), (-3, 0), (-3, 7), (-2, 8), (-1, 7), (0, 8), (1, 7), (1, 13), (-1, 17)],
    [(3, 14), (3, 0), (4, 0)],
  )
}

// The vein comes up the front of the leg, and crosses to the artery's side at this row. The higher
// that is, the warmer the toes are, and the colder the body.
pub fn crossing_at(row: Int) -> Vessels {
  round_the_foot([(-2, 0), (-1, 0), (-1, 18)], [(3, 15), (3, row), (0, row - 1), (0, 0)])
}

// Each `k` gives a different leg.
pub fn one_piece(k: Int) -> Vessels {
  Vessels { pieces: Map.of([leg.borders[k]], it => (it, :vessel)) }
}

// ## At random

// Each piece in the leg is drawn with a chance of so many in 255.
pub fn tangle(seed: u16, density: u8) -> Vessels {
  var drawn = Vessels {}, rng = random.new(seed)
  for border in leg.borders {
    kind: Kind = if rng.chance(0.3) { :bypass } else { :vessel }
    if rng.below(255) < density { drawn.draw([border.first, border.second], kind) }
  }

  drawn
}

// A way from the right artery to the right vein that wanders all over the leg. It's found by
// walking at random, and backing out of each dead end.
pub fn wandering(seed: u16) -> List<Cell> {
  [artery, first] = grid.line_through([(2, 0), (2, 1)]) else panic("that's two cells")
  [last, vein] = grid.line_through([(4, 1), (4, 0)]) else panic("that's two cells")
  var path: List<Cell> = [first], seen = Set.of([first]), rng = random.new(seed)
  loop {
    ways = leg.neighbors(path[path.size - 1]).filter(next => grid.row_of(next) > 0)
    fresh = ways.filter(next => next != last and not seen.has(next))
    if not fresh.is_empty() {
      path.push(fresh[rng.below(fresh.size)])
      _ = seen.add(path[path.size - 1])
    } else if ways.has(last) {
      return [artery] + path + [last, vein]
    } else {
      _ = path.pop()
    }
  }
}

// ## Near the limits

// These families each have legs on both sides of a limit. A bypass leaves the artery at one row and
// reaches the skin at another. A shunt is a bypass straight across to the vein.
pub type Row = Int where 2 <= it <= 16
pub type Pairs = one | two
pub type Leg = bypassed(Pairs, Row, Row) | shunted(Pairs, Row) | crossing(Row)

pub fn Leg.vessels(self) -> Vessels {
  match self {
    :bypassed(pairs, from, to) => bypassed(pairs.design().vessels(), from, to)
    :shunted(pairs, row) => with_line(pairs.design().vessels(), :bypass, [(-1, row), (0, row)])
    :crossing(row) => crossing_at(row)
  }
}

fn Pairs.design(self) -> Design {
  if self == :one { :side_by_side } else { :two_pairs }
}
