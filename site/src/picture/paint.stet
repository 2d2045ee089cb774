// Colors, and a way to lay one shape over another.
import gpu
import graphics { RenderPass }
import shading { Quad, Rgb, Rgba, Vec2, saturate, srgb }
import ../rules/units

// The color of a temperature in degrees Celsius. The legend in style.css has the same stops.
pub fn warmth(celsius: F32) -> Rgb {
  srgb(0x1c3fa8)
    .mix(srgb(0x2a9df0), ramp(celsius, -8, 2))
    .mix(srgb(0x7560e8), ramp(celsius, 2, 14))
    .mix(srgb(0xc23fb4), ramp(celsius, 14, 25))
    .mix(srgb(0xf23a52), ramp(celsius, 25, 34))
    .mix(srgb(0xff7326), ramp(celsius, 34, 41))
    .mix(srgb(0xffd84a), ramp(celsius, 41, 47))
}

// Flesh is darker than blood of the same temperature, so that the vessels stand out.
pub fn warmth_of_flesh(celsius: F32) -> Rgb { warmth(celsius) * shading.rgb(0.56, 0.36, 0.46) }

// A temperature from the rules, as a shader takes it.
pub fn degrees(temperature: Int) -> F32 { F32(units.celsius(temperature)) }

pub fn ramp(x: F32, from: F32, to: F32) -> F32 { saturate((x - from) / (to - from)) }

// How much of a pixel a shape covers, given the distance to its outline and the pixel's size.
pub fn cover(distance: F32, pixel_size: F32) -> F32 { saturate(0.5 - distance / pixel_size) }

// Lays a color over what's been painted so far. The result is for the blend :premultiplied.
pub fn coat(below: Rgba, color: Rgb, opacity: F32) -> Rgba { below.mix(color.opaque(), opacity) }

// Paints the rectangle of the world between two corners, with colors such as `coat` returns.
pub fn area(edit pass: RenderPass, from: Vec2, to: Vec2, color: pure fn(Vec2) -> Rgba) {
  pass.draw_quads(
    gpu.Buffer.of([Quad.rectangle(from.mix(to, 0.5), to - from, 0)]),
    :premultiplied,
    quad => quad,
    (pixel, _) => color(pixel.position_2d()),
  )
}
