// Golden arrows between streams of blood that touch. They point the way that heat is crossing, and
// are brighter where more is.
import gpu
import graphics { RenderPass }
import shading { Quad, Rgba, Vec2, sin, smoothstep, srgb, vec2 }
import ../rules/grid { Cell }
import ../rules/shown { Shown }
import ../shapes
import ./paint { coat, cover, degrees }

// `heading` is 1 for an arrow that points right, and -1 for one that points left.
pub data Crossing { at: Vec2, heading: F32, strength: F32 }

// A cell gets an arrow if another stream runs down the whole of its right side, which is two walls.
// Every other row is enough.
pub fn find(shown: Shown) -> List<Crossing> {
  (bird, flows) = (shown.bird, shown.flow_by_cell)
  var drops = Map<Cell, List<Int>>()
  for wall in bird.contacts.walls {
    (a, b) = (wall.border.first, wall.border.second)
    if not wall.parts_streams or grid.across_of(a) == grid.across_of(b) { continue }
    if flows[a] == 0 or flows[b] == 0 { continue }
    (left, right) = if grid.across_of(a) < grid.across_of(b) { (a, b) } else { (b, a) }
    drops.get_or_insert(left, []).push(bird.heat.cells[left] - bird.heat.cells[right])
  }

  drops.retain((cell, walls) => walls.size == 2 and (grid.row_of(cell) + cell) % 2 == 1)
  drops.map((cell, walls) => crossing(cell, degrees(walls.sum() / 2)))
}

fn crossing(left: Cell, drop: F32) -> Crossing {
  Crossing {
    at: grid.center(left) + vec2(grid.column_spacing / 2, 0),
    heading: shading.sign(drop),
    strength: smoothstep(0.5, 2, drop.abs()),
  }
}

pub fn draw(edit pass: RenderPass, arrows: [Crossing], time: F32, pixel_size: F32) {
  pass.draw_quads(
    gpu.Buffer.of(arrows),
    :premultiplied,
    arrow => Quad.square(arrow.at, 1.2),
    (pixel, arrow) => arrow.color_at(pixel.position_2d(), time, pixel_size),
  )
}

fn Crossing.color_at(self, place: Vec2, time: F32, pixel_size: F32) -> Rgba {
  offset = place - @at
  at = vec2(offset.x * @heading - sin(time * 4 - @at.y * 0.6) * 0.08, offset.y.abs())
  shaft = shapes.limb(at, vec2(-0.45, 0), vec2(0.4, 0), 0.05, 0.09)
  distance = min(shaft, shapes.limb(at, vec2(0.48, 0), vec2(0.18, 0.25), 0.09, 0.07))
  edged = coat(shading.transparent, srgb(0x3a1a08), cover(distance - 0.06, pixel_size))
  coat(edged, srgb(0xffd21f), cover(distance, pixel_size)) * @strength
}
