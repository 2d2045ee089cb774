// Legs that several files' tests use. A corner is a column, from the leg's middle, and a row.
import ./designs { Design }
import ./grid
import ./vessels { Kind, Vessels }

pub fn with_line(take drawn: Vessels, kind: Kind, corners: [(Int, Int)]) -> Vessels {
  drawn.draw(grid.line_through(corners), kind)
  drawn
}

// The bypass leaves the artery at one row, and reaches the skin at another.
pub fn bypassed(drawn: Vessels, from: Int, to: Int) -> Vessels {
  with_line(drawn, :bypass, [(-1, from), (-4, to), (-4, 0)])
}

// This stays well in all five places.
pub fn winner() -> Vessels { bypassed(Design.two_pairs.vessels(), 16, 15) }

// So does this, but its second vein leaves the artery sooner, and so it loses more on the ice.
pub fn runner_up() -> Vessels {
  var drawn = winner()
  for cell in grid.line_through([(2, 3), (2, 2), (4, 1)]) { drawn.erase(cell) }
  with_line(drawn, :vessel, [(2, 15), (2, 4), (4, 3), (4, 0)])
}

// This turns back halfway down the leg.
pub fn short_loop() -> Vessels {
  with_line(Vessels {}, :vessel, [(-2, 0), (-1, 0), (-1, 8), (0, 8), (0, 0)])
}

// One vessel, which goes round the toes as "Side by side" and "Far apart" do.
fn round_the_foot(down: List<(Int, Int)>, up: List<(Int, Int)>) -> Vessels {
  foot: List<(Int, Int)> = [
    (0, 19), (7, 24), (7, 20), (13, 22), (15, 21), (11, 18), (14, 18), (17, 17), (17, 16), (6, 16),
  ]

  with_line(Vessels {}, :vessel, down + foot + up)
}

// Each of these has a vessel that runs level across the leg, and so zigzags between rows 7 and 8.
pub fn level_vein() -> Vessels {
  round_the_foot(
    [(-2, 0), (-3, 0), (-3, 17)],
    [(3, 14), (3, 7), (2, 8), (1, 7), (0, 8), (-1, 7), (-1, 1), (0, 1), (0, 0)],
  )
}

pub fn level_artery() -> Vessels {
  round_the_foot(
    [(-2, 0), (-3, 0), (-3, 7), (-2, 8), (-1, 7), (0, 8), (1, 7), (1, 13), (-1, 17)],
    [(3, 14), (3, 0), (4, 0)],
  )
}
