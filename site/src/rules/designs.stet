// Some layouts of vessels to start from.
import ./grid { Cell }
import ./vessels { Kind, Vessels }

pub table Design | title: Str {
  empty          | "No vessels"
  far_apart      | "Far apart"
  side_by_side   | "Side by side"
  bypassed       | "With a bypass"
  two_pairs      | "Two pairs"
}

// One stroke of the pen.
pub data Line { cells: List<Cell>, kind: Kind }

fn line(down: Corners, foot: Corners, up: Corners) -> Line {
  Line { cells: grid.line_through(down + foot + up), kind: :vessel }
}

// This leaves the artery at the ankle, and runs back up just under the skin.
const bypass = Line { cells: grid.line_through([(-1, 16), (-4, 15), (-4, 0)]), kind: :bypass }

// A corner is a column, counted from the leg's middle, and a row.
type Corners = List<(Int, Int)>

// This goes from the heel, past each toe, to the front of the ankle.
const round_the_foot: Corners = [
  (0, 19), (7, 24), (7, 20), (13, 22), (15, 21), (11, 18), (14, 18), (17, 17), (17, 16), (6, 16),
]

// These two share the foot between them.
const round_the_lower_toes: Corners = [
  (0, 19), (7, 24), (7, 20), (13, 22), (15, 21), (10, 19), (6, 19), (2, 18),
]

const round_the_upper_toe: Corners = [(6, 17), (14, 18), (17, 17), (17, 16), (6, 16)]

pub fn Design.lines(self) -> List<Line> {
  match self {
    :empty => []
    :far_apart => [line([(-2, 0), (-3, 0), (-3, 17)], round_the_foot, [(3, 14), (3, 0), (4, 0)])]
    :side_by_side => [line([(-2, 0), (-1, 0), (-1, 18)], round_the_foot, [(0, 16), (0, 0)])]
    :bypassed => Design.side_by_side.lines() + [bypass]
    :two_pairs => [
      line([(-2, 0), (-1, 0), (-1, 18)], round_the_lower_toes, [(0, 17), (0, 0)]),
      line([(2, 0), (1, 0), (1, 16)], round_the_upper_toe, [(2, 15), (2, 2), (4, 1), (4, 0)]),
    ]
  }
}

pub fn Design.vessels(self) -> Vessels {
  var drawn = Vessels {}
  for stroke in @lines() { drawn.draw(stroke.cells, stroke.kind) }
  drawn
}
