// The leg: its skin, and the cells that the cutaway shows.
import gpu
import graphics { RenderPass }
import math { tau }
import shading { Quad, Rgb, Rgba, Vec2, direction, mix, sin, smoothstep, srgb, vec2 }
import ../rules/grid { Cell }
import ../rules/heat { Heat }
import ../rules/leg
import ../shapes
import ./paint { coat, cover, degrees, warmth_of_flesh }

const skin_thickness: F32 = 0.85

// The distance to the outside of the skin.
pub fn outline(at: Vec2) -> F32 {
  hind_toe = shapes.limb(at, vec2(-3, 16), vec2(-6.4, 18), 1.2, 0.45)
  shapes.blend(leg.outline(at) - skin_thickness, hind_toe, 1)
}

pub fn draw_skin(edit pass: RenderPass, light: Rgb, pixel_size: F32) {
  paint.area(edit pass, vec2(-8, -2), vec2(21, 29), at => skin_at(at, pixel_size) * light.opaque())
}

// The edge of the cut is pale, and casts a shadow on what's inside.
pub fn draw_cut_edge(edit pass: RenderPass, pixel_size: F32) {
  paint.area(edit pass, vec2(-8, -9), vec2(20, 28), at => {
    distance = leg.outline(at) - 0.25
    shadow = coat(shading.transparent, srgb(0x10061c), smoothstep(-0.5, 0.1, distance) * 0.6)
    coat(shadow, srgb(0xffe6c8), cover(-distance, pixel_size)) * cover(distance - 0.17, pixel_size)
  })
}

fn skin_at(at: Vec2, pixel_size: F32) -> Rgba {
  distance = outline(at)
  var claws: F32 = 9, toes: F32 = 9
  for tip in leg.toe_tips {
    forward = (tip - leg.ankle).normalize_or_zero()
    claws = min(claws, shapes.limb(at, tip + forward, tip + forward * 3, 0.75, 0.15))
    toes = min(toes, shapes.limb(at, leg.ankle, tip, 2.6, 1.1))
  }

  is_web = smoothstep(-0.6, 0.5, min(toes, at.x.abs() - 4.5 + max(at.y - 17, 0)))
  scales = smoothstep(0.75, 1, sin((at - vec2(0, -9)).length() * 3.6)) * (1 - is_web)
  color = srgb(0xff9a2e).mix(srgb(0xe8701c), is_web * 0.8 + scales * 0.3)
  shaded = color.mix(srgb(0xa8420f), smoothstep(-0.45, 0.05, distance) * 0.8)
  clawed = coat(shading.transparent, srgb(0x3a2a24), cover(claws, pixel_size))
  coat(clawed, shaded, cover(distance, pixel_size))
}

data Tile { center: Vec2, celsius: F32 }

// Each tile, and the cell whose temperature it shows. The slivers between the outermost cells and
// the skin are filled with their neighbors' colors.
const tiling: List<(Vec2, Cell)> = grid.cells.map(grid.center)
  .filter(center => leg.outline(center) < 0.75)
  .map(center => (center, leg.nearest(center)))

pub fn draw_cells(edit pass: RenderPass, heat: Heat, pixel_size: F32) {
  tiles = tiling.map(((center, cell)) => Tile { center, celsius: degrees(heat.cells[cell]) })
  pass.draw_quads(
    gpu.Buffer.of(tiles),
    :alpha,
    tile => Quad.square(tile.center, 0.7),
    (pixel, tile) => tile.color_at(pixel.position_2d(), pixel_size),
  )
}

fn Tile.color_at(self, at: Vec2, pixel_size: F32) -> Rgba {
  offset = (at - @center).abs()
  edge = max(offset.y, offset.dot(vec2(grid.column_spacing, 0.5))) - 0.5
  color = @frosted(warmth_of_flesh(@celsius) * (0.95 - edge * 0.4), at - @center, pixel_size)
  coverage = cover(max(edge - 0.03, leg.outline(at) - 0.4), pixel_size)
  color.mix(color * 0.55, cover(-0.03 - edge, pixel_size)).with_alpha(coverage)
}

// Below freezing, a cell turns pale and a six-armed crystal grows in it.
fn Tile.frosted(self, color: Rgb, offset: Vec2, pixel_size: F32) -> Rgb {
  frozen = smoothstep(0, -0.6, @celsius)
  arm = offset.rotate(direction(-(offset.y.atan2(offset.x) / sixth_turn).round() * sixth_turn))
  at = vec2(arm.x, arm.y.abs()) / mix(0.6, 1, smoothstep(0, -3, @celsius))
  spine = shapes.limb(at, Vec2.zero(), vec2(0.44, 0), 0.04, 0.02)
  crystal = min(spine, shapes.limb(at, vec2(0.22, 0), vec2(0.31, 0.12), 0.025, 0.02))
  color.mix(srgb(0x9fd2f5).mix(shading.white, cover(crystal, pixel_size)), frozen)
}

const sixth_turn: F32 = tau / 6
