// The duck: a mallard drake, which stands on one leg and shows how it feels.
import graphics { RenderPass }
import shading { Rgb, Rgba, Vec2, direction, fract, mix, noise, sin, smoothstep, srgb, vec2 }
import ../rules/bird { Bird }
import ../shapes { blend, circle, ellipse, limb }
import ./paint { coat, cover }

// Each of these runs from 0 to 1, and follows the bird's reflexes smoothly.
pub data Mood { fluffed: F32 = 0, shivering: F32 = 0, panting: F32 = 0, flapping: F32 = 0 }
pub Mood is vector

pub fn Mood.of(bird: Bird) -> Mood {
  Mood {
    fluffed: 1 - F32(bird.reflexes.sleekness) / 100,
    shivering: (F32(bird.reflexes.shivering) / 100).sqrt(),
    panting: min(F32(bird.reflexes.panting) / 15, 1),
    flapping: if bird.place.is_flapping() { 1 } else { 0 },
  }
}

// `sway` moves the whole body. `gape` and `wing` are angles, and `eyelid` is 1 when the eye is
// shut.
pub data Pose { sway: Vec2, head: Vec2, nod: F32, gape: F32, eyelid: F32, wing: F32, fluffed: F32 }

pub fn Pose.new(mood: Mood, time: F32) -> Pose {
  // Now and then, a duck that's at ease looks down at its foot.
  unease = max(mood.shivering, max(mood.panting, mood.flapping))
  peering = smoothstep(0.75, 0.95, sin(time * 0.45 - 1)) * (1 - unease)
  beat = sin(time * 11)
  hunch = mood.fluffed * 3 + mood.shivering * 5
  Pose {
    sway: vec2(
      sin(time * 47) * mood.shivering * 0.5,
      sin(time * 1.7) * 0.2 - beat * mood.flapping * 0.4,
    ),
    head: vec2(
      27 - hunch * 0.4 + peering * 5,
      -56 + hunch + peering * 4 + sin(time * 1.7 - 1) * 0.4,
    ),
    nod: 0.1 + peering * 0.6 + mood.shivering * 0.25 - mood.panting * 0.3,
    gape: mood.panting * (0.42 + sin(time * 16) * 0.1),
    eyelid: max(smoothstep(0.04, 0.015, (fract(time * 0.23) - 0.5).abs()), mood.shivering * 0.45),
    wing: mood.flapping * (0.75 + beat * 0.6) - mood.panting * (1 - mood.flapping) * 0.12,
    fluffed: mood.fluffed,
  }
}

// The place of the bill's tip.
pub fn Pose.bill(self) -> Vec2 { @sway + @head + vec2(25, 4).rotate(direction(@nod)) }

// `light` is the color of the daylight.
pub fn draw(edit pass: RenderPass, pose: Pose, light: Rgb, pixel_size: F32) {
  paint.area(edit pass, vec2(-58, -92), vec2(62, 5), place => {
    at = place - pose.sway
    body = pose.body(at, pixel_size)
    winged = pose.add_wing(body, at, pixel_size)
    pose.add_head(winged, at, pixel_size) * light.opaque()
  })
}

// ## The body

fn Pose.body_outline(self, at: Vec2) -> F32 {
  trunk = blend(ellipse(at, vec2(-4, -21), vec2(33, 19)), circle(at, vec2(19, -24), 16), 6)
  tailed = blend(trunk, limb(at, vec2(-24, -23), vec2(-47, -36), 12, 1.5), 5)
  thigh = circle(at, vec2(0, -7), 9.3)

  // Cold makes the feathers stand out, in little points.
  tufts = (fract((at.y + 21).atan2(at.x + 2) * 9) - 0.5).abs() * 2
  blend(tailed - @fluffed * (0.6 + tufts * 1.1), thigh, 5)
}

fn Pose.body(self, at: Vec2, pixel_size: F32) -> Rgba {
  distance = @body_outline(at)
  ragged = feather_edges(at * 0.22)
  breast = smoothstep(0.4, -0.4, circle(at, vec2(30, -29), 20) + ragged * 1.5)
  rump = cover(at.x + 27 + ragged * 1.5, pixel_size)
  tail = cover(limb(at, vec2(-38, -29), vec2(-49, -36), 1, 5) + ragged, pixel_size)
  flank = srgb(0xe4e2df).mix(srgb(0xb9b6b8), noise(at * vec2(1.6, 0.25)) * 0.25)
  color = flank.mix(srgb(0x84452f), breast).mix(srgb(0x1f2430), rump).mix(srgb(0xf4f2ee), tail)
  shade = smoothstep(-13, 0, distance) * smoothstep(-30, -4, at.y) * 0.5 + ragged.powi(3) * 0.16

  curl = max(circle(at, vec2(-34, -39), 3).abs() - 0.8, -circle(at, vec2(-30.5, -38), 2.6))
  curled = coat(shading.transparent, srgb(0x1f2430), cover(curl, pixel_size))
  coat(curled, color.mix(color * srgb(0x707ba0), shade), cover(distance, pixel_size))
}

// Rows of overlapping feathers. This rises from 0 to 1 toward the tip of each.
fn feather_edges(at: Vec2) -> F32 {
  across = fract(at.y) - 0.5
  fract(-at.x + across * across * 2.2 + shading.random(at.y.floor().to_int_clamped()))
}

// ## The wing

const shoulder = vec2(9, -29)

// The long feathers fan out as the wing rises.
fn Pose.add_wing(self, below: Rgba, place: Vec2, pixel_size: F32) -> Rgba {
  at = (place - shoulder).rotate(direction(-@wing))
  var painted = below
  for k in 0..6 {
    fan = direction((F32(k) - 5) * (0.05 + max(@wing, 0) * 0.13) + 0.08)
    feather = limb(at, vec2(-8, 0), vec2(-28 - F32(k) * 3.2, 0).rotate(fan), 5.5, 2)
    tint = srgb(0x6b5d57).mix(srgb(0x39312f), smoothstep(-0.9, 0, feather))
    painted = coat(painted, tint, cover(feather, pixel_size))
  }

  // The speculum is the patch of blue between two white bars.
  patch = limb(at, vec2(-12, 5), vec2(-23, 4.6), 3.4, 2.8)
  bars = cover(((at.x + at.y * 0.4 + 17).abs() - 5).abs() - 0.6, pixel_size)
  painted = coat(painted, srgb(0x3453d6).mix(shading.white, bars), cover(patch, pixel_size))

  ragged = feather_edges(at * 0.26)
  coverts = limb(at, vec2(-4, -0.5), vec2(-26, -2.5), 8.5, 3.5)
  color =
    srgb(0xa3948a).mix(srgb(0x6f625c), ragged.powi(3) * 0.6 + smoothstep(-2.5, 0, coverts) * 0.4)
  coat(painted, color, cover(coverts, pixel_size))
}

// ## The head

fn Pose.add_head(self, below: Rgba, place: Vec2, pixel_size: F32) -> Rgba {
  at = (place - @head).rotate(direction(-@nod))
  skull = blend(circle(at, Vec2.zero(), 10.5), circle(at, vec2(4, 3), 8), 3)
  collar = circle(place, vec2(23, -56), 19.5)
  neck = max(limb(place, vec2(23, -34), @head + vec2(-2, 2), 9, 6.5), collar)
  distance = blend(skull, neck, 4)

  sheen = smoothstep(12, 0, (at - vec2(-2, -5)).length())
  green =
    srgb(0x0d5c48).mix(srgb(0x2fbf7a), sheen).mix(srgb(0x0b3140), smoothstep(-3, 1, distance) * 0.6)
  ring = cover(max(-1.9 - collar, -skull), pixel_size)
  painted = coat(below, green.mix(srgb(0xfafafa), ring), cover(distance, pixel_size))
  @add_eye(@add_bill(painted, at, pixel_size), at - vec2(3.6, -2.4), pixel_size)
}

fn Pose.add_bill(self, below: Rgba, at: Vec2, pixel_size: F32) -> Rgba {
  jaw = (at - vec2(9, 4.8)).rotate(direction(-@gape))
  lower = limb(jaw, Vec2.zero(), vec2(13, 0.9), 1.8, 1)
  upper = blend(
    limb(at, vec2(11, 1.4), vec2(17, 3.6), 3.2, 1.6),
    limb(at, vec2(12, 3.8), vec2(23.5, 4), 1.5, 1.6),
    1,
  )
  spots = min(limb(at, vec2(13.4, 1), vec2(14.8, 1.6), 0.45, 0.35), circle(at, vec2(25, 4.4), 1.2))
  yellow = srgb(0xffd23f).mix(srgb(0xe8a824), smoothstep(3, 5.5, at.y))
  jawed = coat(below, srgb(0xd98c1f), cover(lower, pixel_size))
  coat(jawed, yellow.mix(srgb(0x4a3416), cover(spots, pixel_size)), cover(upper, pixel_size))
}

fn Pose.add_eye(self, below: Rgba, at: Vec2, pixel_size: F32) -> Rgba {
  lid = mix(-3.2, 1.9, @eyelid) - at.y - at.x * 0.55 * (1 - @eyelid)
  open = cover(max(at.length() - 2.5, lid), pixel_size)
  pupil = cover(circle(at, vec2(0.4, 0.1), 1.85), pixel_size)
  glint = cover(circle(at, vec2(1, -0.6), 0.6), pixel_size)
  coat(below, srgb(0xf6f3e8).mix(srgb(0x14100e), pupil - glint), open)
}
