// The vessels. Each piece is a tube in the color of its blood, with arrows that show it moving.
import gpu
import graphics { RenderPass }
import shading { Quad, Rgba, Vec2, fract, mix, saturate, smoothstep, srgb }
import ../rules/bird { Bird }
import ../rules/grid { Border, Cell }
import ../rules/leg
import ../rules/pressure { Flows }
import ../rules/units
import ../rules/vessels { Kind, Vessels }
import ../shapes
import ./paint { cover, degrees, warmth }

// Blood and sparks are shown this many times slower than they go, so that an eye can follow them.
pub const slow_motion = 4.0

pub const vessel_radius: F32 = 0.29
const wall_thickness: F32 = 0.09

// Blood runs from `from` to `to`. `phase` says how far the arrows have moved along the tube.
pub data Tube {
  from: Vec2,
  to: Vec2,
  from_celsius: F32,
  to_celsius: F32,
  radius: F32 = vessel_radius,
  phase: F32 = 0,
  is_flowing: Bool = false,
  is_bypass: Bool = false,
}

// Where a vessel passes through a cell. It cuts each corner, which smooths out the grid's zigzags.
pub fn joint(drawn: Vessels, cell: Cell) -> Vec2 {
  if leg.is_artery(cell) or leg.is_vein(cell) { return grid.center(cell) }
  [before, after] = drawn.joined_to(cell) else return grid.center(cell)
  grid.center(cell).mix(grid.center(before).mix(grid.center(after), 0.5), 0.45)
}

// The fastest blood is slowed further, or its arrows would seem to run backward.
pub fn phase(flow: Int, time: F64) -> F32 {
  distance = min(units.per_second(flow) / slow_motion, 9.0) * time
  F32(distance - distance.floor())
}

pub fn in_leg(bird: Bird, flows: Flows, time: F64) -> List<Tube> {
  bird.blood.vessels.pieces.map((border, kind) => piece(bird, flows, border, kind, time))
}

fn piece(bird: Bird, flows: Flows, border: Border, kind: Kind, time: F64) -> Tube {
  (a, b) = (border.first, border.second)
  (from, to) = if flows.has((b, a)) { (b, a) } else { (a, b) }
  flow = flows.get((from, to)) else 0
  openness = F32(bird.blood.opening) / F32(vessels.fully_open)
  Tube {
    from: joint(bird.blood.vessels, from),
    to: joint(bird.blood.vessels, to),
    from_celsius: degrees(bird.heat.cells[from]),
    to_celsius: degrees(bird.heat.cells[to]),
    radius: if kind == :bypass { mix(0.1, 0.38, openness.sqrt()) } else { vessel_radius },
    phase: phase(flow, time),
    is_flowing: flow > 0,
    is_bypass: kind == :bypass,
  }
}

// All the walls are drawn before any blood, so that tubes run into each other where they meet.
pub fn draw(edit pass: RenderPass, tubes: [Tube], pixel_size: F32) {
  all = gpu.Buffer.of(tubes.sorted_by(tube => tube.is_flowing))
  pass.draw_quads(
    all,
    :alpha,
    tube => tube.quad(),
    (pixel, tube) => tube.wall_at(pixel.position_2d(), pixel_size),
  )
  pass.draw_quads(
    all,
    :alpha,
    tube => tube.quad(),
    (pixel, tube) => tube.blood_at(pixel.position_2d(), pixel_size),
  )
}

fn Tube.quad(self) -> Quad { Quad.stroke(@from, @to, @radius + 0.25) }

fn Tube.wall_at(self, at: Vec2, pixel_size: F32) -> Rgba {
  color = if @is_bypass { srgb(0x7df5c4) } else { srgb(0x1a0c26) }
  color.with_alpha(
    cover(shapes.limb(at, @from, @to, @radius, @radius) - wall_thickness, pixel_size)
  )
}

fn Tube.blood_at(self, at: Vec2, pixel_size: F32) -> Rgba {
  distance = shapes.limb(at, @from, @to, @radius, @radius)
  if not @is_flowing {
    return srgb(0x8d8799).with_alpha(cover(distance, pixel_size))
  }

  span = @to - @from
  along = (at - @from).dot(span) / max(span.length_squared(), 1e-6)
  aside = (at - @from).cross(span.normalize_or_zero()).abs() / @radius
  arrow = smoothstep(0.16, 0.06, (fract(along + aside * 0.25 - @phase) - 0.5).abs())
  color = warmth(mix(@from_celsius, @to_celsius, saturate(along))) * (1.1 - aside * aside * 0.4)
  color.mix(color + shading.gray(0.18), arrow).with_alpha(cover(distance, pixel_size))
}
