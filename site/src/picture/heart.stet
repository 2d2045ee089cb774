// The opening in the belly, with the heart and the five great vessels that lead to and from the
// leg.
import graphics { RenderPass }
import shading { Rgba, Vec2, exp, fract, smoothstep, srgb, vec2 }
import ../rules/bird { Bird }
import ../rules/grid { Cell }
import ../rules/leg
import ../shapes { limb }
import ./paint { coat, cover, degrees, warmth_of_flesh }
import ./tubes { Tube }

pub const center = vec2(0, -4.9)

pub fn draw_body(edit pass: RenderPass, celsius: F32, pixel_size: F32) {
  paint.area(edit pass, vec2(-7, -9), vec2(7, 0.6), at => {
    glow = 1 + 0.7 * smoothstep(5.5, 0, (at - center).length())
    coat(
      shading.transparent,
      warmth_of_flesh(celsius) * glow,
      cover(leg.outline(at) - 0.4, pixel_size),
    )
  })
}

const pieces_in_trunk = 5

// A place on the curve from the heart to the top of the leg, as `along` goes from 0 to 1.
pub fn along_trunk(cell: Cell, along: F32) -> Vec2 {
  end = grid.center(cell)
  bend = vec2(end.x, -3.4 - end.x.abs() * 0.25)
  center.mix(bend, along).mix(bend.mix(end, along), along)
}

pub fn trunks(bird: Bird, flows: [Int], time: F64) -> List<Tube> {
  (leg.arteries + leg.veins).flat_map(cell => {
    celsius = degrees(
      if leg.is_artery(cell) { bird.heat.body_temperature() } else { bird.heat.cells[cell] }
    )
    List.filled_by(pieces_in_trunk, k => {
      upper = along_trunk(cell, F32(k) / F32(pieces_in_trunk))
      lower = along_trunk(cell, F32(k + 1) / F32(pieces_in_trunk))
      Tube {
        from: if leg.is_artery(cell) { upper } else { lower },
        to: if leg.is_artery(cell) { lower } else { upper },
        from_celsius: celsius,
        to_celsius: celsius,
        phase: tubes.phase(flows[cell], time),
        is_flowing: flows[cell] > 0,
      }
    })
  })
}

pub fn draw(edit pass: RenderPass, time: F32, pixel_size: F32) {
  size = 1 + 0.09 * exp(-fract(time * 1.6) * 5)
  paint.area(edit pass, center - vec2(3, 3), center + vec2(3, 3), place => {
    at = (place - center) / size
    distance = limb(vec2(at.x.abs(), at.y), vec2(0.8, -0.45), vec2(0, 1.3), 1.15, 0.3)
    color = srgb(0xc4122f).mix(srgb(0xff6a5c), smoothstep(1.8, 0, (at - vec2(-0.7, -0.7)).length()))
    walled = coat(shading.transparent, srgb(0x1a0c26), cover(distance - 0.09, pixel_size))
    coat(walled, color, cover(distance, pixel_size))
  })
}

// The ends that a person draws from. An artery's is red and points down, and a vein's is blue and
// points up.
pub fn draw_ends(edit pass: RenderPass, pixel_size: F32) {
  paint.area(edit pass, vec2(-4.4, -0.8), vec2(4.4, 0.8), at => {
    nearest = (at.x / end_spacing).round()
    end_at(at - vec2(nearest * end_spacing, 0), nearest.abs() == 1, pixel_size)
  })
}

const end_spacing = grid.column_spacing * 2

fn end_at(at: Vec2, is_artery: Bool, pixel_size: F32) -> Rgba {
  forward = vec2(at.x.abs(), if is_artery { at.y } else { -at.y })
  arrow = limb(forward, vec2(0, 0.2), vec2(0.24, -0.1), 0.08, 0.08)
  color = if is_artery { srgb(0xe31b3d) } else { srgb(0x2468e8) }
  white = max(cover(arrow, pixel_size), cover(0.5 - at.length(), pixel_size))
  coat(shading.transparent, color.mix(shading.white, white), cover(at.length() - 0.6, pixel_size))
}
