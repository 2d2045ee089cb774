// Snow, blown sand, bubbles, breath and spray. None has any state, since the time says where it is.
import gpu
import graphics { RenderPass }
import shading { Camera2d, Quad, Rgb, Vec2, direction, fract, random, sin, smoothstep, srgb, vec2 }
import ./duck { Pose }
import ./looks { Look }
import ./scenery { waterline }

// `softness` is the share of its radius over which a mote fades out.
pub data Mote {
  at: Vec2,
  radius: F32,
  opacity: F32,
  color: Rgb = shading.white,
  softness: F32 = 0.4,
  stretch: F32 = 1,
}

pub fn draw(edit pass: RenderPass, motes: [Mote]) {
  pass.draw_quads(
    gpu.Buffer.of(motes.filter(mote => mote.opacity > 0.01)),
    :alpha,
    mote => Quad.rectangle(mote.at, vec2(mote.stretch, 1) * (mote.radius * 2), 0),
    (pixel, mote) => {
      distance = (pixel.uv * 2 - vec2(1, 1)).length()
      mote.color.with_alpha(smoothstep(1, 1 - mote.softness, distance) * mote.opacity)
    },
  )
}

// What's in the air and the water behind the duck. A wider view has more of it.
pub fn behind(look: Look, view: Camera2d, time: F32) -> List<Mote> {
  count = (view.size.x * 0.7).to_int_clamped(0, 400)
  List.filled_by(count, k => snowflake(k, look, view, time))
    + List.filled_by(count / 5, k => gust(k, look, view, time))
    + List.filled_by(count / 3, k => bubble(k, look, view, time))
}

// A place that moves steadily, and comes back into the view when it leaves.
fn drifting(k: Int, view: Camera2d, moved: Vec2) -> Vec2 {
  view.top_left
    + (vec2(random(3 * k), random(3 * k + 1)) + moved / view.size).map(fract) * view.size
}

fn snowflake(k: Int, look: Look, view: Camera2d, time: F32) -> Mote {
  nearness = 0.3 + random(3 * k + 2).powi(2)
  moved = vec2(time * -2 + sin(time * 0.8 + F32(k)) * 2, time * 6) * nearness
  Mote {
    at: drifting(k, view, moved),
    radius: nearness * view.size.y.sqrt() * 0.04,
    opacity: look.ice * 0.8,
  }
}

// The sea breeze is what cools the leg on the beach.
fn gust(k: Int, look: Look, view: Camera2d, time: F32) -> Mote {
  at = drifting(k, view, vec2(time * -(22 + random(k) * 14), sin(time + F32(k))))
  opacity = look.beach * 0.5 * max(sin(time * 1.3 + F32(k) * 2), 0)
  Mote { at, radius: view.size.y.sqrt() * 0.02, opacity, softness: 0.9, stretch: 26 }
}

fn bubble(k: Int, look: Look, view: Camera2d, time: F32) -> Mote {
  at = drifting(k, view, vec2(sin(time * 2 + F32(k)) * 0.4, time * -(2 + random(k) * 3)))
  opacity = look.lake * 0.35 * smoothstep(waterline, waterline + 3, at.y)
  Mote {
    at,
    radius: (0.5 + random(k + 99)) * view.size.y.sqrt() * 0.035,
    opacity,
    color: srgb(0xc8f4ff),
  }
}

// The duck's breath shows in cold air, and its wings throw up spray.
pub fn in_front(look: Look, pose: Pose, flapping: F32, time: F32) -> List<Mote> {
  List.filled_by(9, k => puff(k, pose, 1 - look.beach, time))
    + List.filled_by(90, k => droplet(k, flapping, time))
}

fn puff(k: Int, pose: Pose, chill: F32, time: F32) -> Mote {
  age = fract(time * 0.3 - F32(k) * 0.025)
  Mote {
    at: pose.bill() + direction(random(k) * 0.9 - 0.7) * (age.sqrt() * 11) - vec2(1, age * age * 9),
    radius: 1 + age * 6,
    opacity: chill * 0.2 * smoothstep(0.8, 0.1, age) * smoothstep(0, 0.05, age),
    softness: 1,
  }
}

fn droplet(k: Int, flapping: F32, time: F32) -> Mote {
  age = fract(time * (0.8 + random(k) * 0.3) + random(k + 100))
  side = random(k + 200) * 2 - 1
  height = age * (1 - age) * (50 + random(k + 300) * 150)
  Mote {
    at: vec2(side * (18 + age * 42) - 6, waterline - height),
    radius: 0.3 + random(k + 400) * 0.55,
    opacity: flapping * 0.85,
    color: srgb(0xe2f7ff),
  }
}
