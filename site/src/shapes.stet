// Distances from a point to the outlines of simple shapes. Each is negative inside its shape.
import shading { Vec2, mix, saturate, vec2 }

pub fn circle(at: Vec2, center: Vec2, radius: F32) -> F32 { (at - center).length() - radius }

// This is only exact on the outline, but that's where it matters.
pub fn ellipse(at: Vec2, center: Vec2, radii: Vec2) -> F32 {
  (((at - center) / radii).length() - 1) * min(radii.x, radii.y)
}

pub fn rounded_box(at: Vec2, center: Vec2, half_size: Vec2, radius: F32) -> F32 {
  past = (at - center).abs() - half_size + vec2(radius, radius)
  past.max(Vec2.zero()).length() + min(max(past.x, past.y), 0) - radius
}

// A line with round ends, whose radius changes evenly along it.
pub fn limb(at: Vec2, from: Vec2, to: Vec2, from_radius: F32, to_radius: F32) -> F32 {
  along = saturate((at - from).dot(to - from) / max((to - from).length_squared(), 1e-6))
  circle(at, from.mix(to, along), mix(from_radius, to_radius, along))
}

// The union of two shapes, with the crease between them filled in to about `width`.
pub fn blend(a: F32, b: F32, width: F32) -> F32 {
  overlap = saturate(1 - (a - b).abs() / width)
  min(a, b) - overlap * overlap * width / 4
}
