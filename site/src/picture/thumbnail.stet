// A small picture of some vessels. It's in SVG, so it costs the GPU nothing at each frame.
import ../rules/grid { Cell }
import ../rules/leg
import ../rules/vessels { Kind, Vessels }

fn point(cell: Cell) -> Text {
  at = grid.center(cell)
  "{at.x.to_fixed(2)} {at.y}"
}

// A line with no length is drawn as a dot, and wide dots run together.
fn dots(cells: [Cell]) -> Text { cells.map(cell => "M{point(cell)}h0").join("") }

fn pieces(drawn: Vessels, wanted: Kind) -> Text {
  drawn.pieces.keys()
    .filter(border => drawn.pieces[border] == wanted)
    .map(border => "M{point(border.first)}L{point(border.second)}")
    .join("")
}

const flesh = dots(leg.cells)

pub view Thumbnail(drawn: Vessels, label: Str) {
  <svg class="thumbnail" viewBox="-6.5 -1.2 25.5 28.4" role="img" aria-label={label}>
    <path class="flesh" d={flesh}/>
    <path class="vessel" d={pieces(drawn, :vessel)}/>
    <path class="bypass" d={pieces(drawn, :bypass)}/>
    <path class="artery" d={dots(leg.arteries)}/>
    <path class="vein" d={dots(leg.veins)}/>
  </svg>
}
