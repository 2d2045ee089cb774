// The sky, the far shore and the ground. Both views draw the same scenery, with different cameras.
import graphics { RenderPass }
import shading { Rgb, Vec2, exp, floor, fract, mix, noise, saturate, sin, smoothstep, srgb, vec2 }
import ../shapes
import ./looks { Look }
import ./paint { coat, cover }

const horizon: F32 = -20
const sun_at = vec2(-38, -58)

// The lake comes up to the feathers, and is seen from the side below that.
pub const waterline: F32 = 2.4
const lake_bed: F32 = 12

pub data Scenery { look: Look, time: F32, pixel_size: F32 }

pub fn Scenery.color_at(self, at: Vec2) -> Rgb {
  // The ground mirrors what's above it, and ripples bend the reflection.
  depth = max(at.y - horizon, 0)
  ripples = noise(vec2(at.x * 0.05, at.y * 0.9 + @time * @look.lake * 0.7)) - 0.5
  distant = @distance(vec2(at.x + ripples * depth * 0.35, horizon - (at.y - horizon).abs()))
  if at.y < horizon { return distant }

  var ground = shading.black
  if @look.ice > 0.003 { ground += @ice(at, distant) * @look.ice }
  if @look.beach > 0.003 { ground += @beach(at, distant) * @look.beach }
  if @look.lake > 0.003 { ground += @lake(at, distant) * @look.lake }
  ground * (1 - 0.4 * smoothstep(8, -7, shapes.ellipse(at, vec2(4, 23), vec2(30, 7))))
}

// ## Above the horizon

fn Scenery.distance(self, at: Vec2) -> Rgb {
  height = horizon - at.y
  peaks = (1 - (noise(vec2(at.x * 0.022, 3)) * 2 - 1).abs()) * 24 + noise(vec2(at.x * 0.13, 7)) * 5
  ridge = peaks * (0.12 + @look.mountains) - 2
  snow = smoothstep(-0.4, 0.4, height - 17 + noise(at * vec2(0.4, 0.12)) * 9)
  rock = @look.far_hills.mix(@look.horizon, 0.4 * smoothstep(16, 0, height)) * (1 + snow * 0.7)
  hills = noise(vec2(at.x * 0.03, 11)) * 9 - 4 * @look.beach
  bank = 0.7 + noise(vec2(at.x * 0.15, 15)) * 1.2
  @sky(at)
    .mix(rock, cover(height - ridge, @pixel_size * 1.5))
    .mix(@look.near_hills, cover(height - hills, @pixel_size))
    .mix(@look.trees.mix(@look.horizon, 0.22), @pines(at.x + 40, height, 2.9) * @look.forest)
    .mix(@look.trees, @pines(at.x, height, 4.6) * @look.forest)
    .mix(@look.near_hills, cover(height - bank, @pixel_size) * (1 - @look.beach))
}

// How much of a pixel is covered by a row of pines, which grow in stands.
fn Scenery.pines(self, x: F32, height: F32, spacing: F32) -> F32 {
  tree = floor(x / spacing)
  stand = smoothstep(0.3, 0.6, noise(vec2(tree * spacing * 0.03, 21)))
  below_top = (1.6 + noise(vec2(tree * 7.3, 5)) * 1.9) * spacing * stand - height
  half_width = min(below_top * 0.17 + fract(below_top * 0.6) * 0.35, spacing / 2)
  from_trunk = (x - (tree + 0.5) * spacing).abs()
  cover(max(from_trunk - half_width, -below_top), @pixel_size)
}

fn Scenery.sky(self, at: Vec2) -> Rgb {
  height = horizon - at.y
  from_sun = (at - sun_at).length()
  sun = cover(from_sun - 5.5, @pixel_size) + exp(-from_sun * 0.13) * 0.6
  drift = vec2(at.x * 0.017 + @time * 0.012, at.y * 0.1)
  clouds = smoothstep(0.55, 0.85, noise(drift) * 0.7 + noise(drift * 3.3) * 0.3)
  clear = @look.zenith
      .mix(@look.sky, smoothstep(95, 35, height))
      .mix(@look.horizon, smoothstep(52, 5, height))
    + @look.sun * sun
  day = clear.mix(
    @look.horizon * 1.1,
    clouds * smoothstep(95, 30, height) * 0.7 * (1 - @look.night),
  )
  if @look.night > 0.003 { day + @night_lights(at) * @look.night } else { day }
}

// Stars, and the curtains of an aurora.
fn Scenery.night_lights(self, at: Vec2) -> Rgb {
  patch = (at / 6).map(floor)
  offset = vec2(noise(patch * 7), noise(patch * 13)) * 4 + vec2(1, 1)
  twinkle = noise(patch * 3 + vec2(@time * 0.6, 0)).powi(2)
  stars = smoothstep(0.45, 0.05, (at - patch * 6 - offset).length()) * twinkle

  hem = -62 + sin(at.x * 0.035 + @time * 0.13) * 9 + noise(vec2(at.x * 0.04, @time * 0.15)) * 12
  above = hem - at.y
  folds = 0.35 + noise(vec2(at.x * 0.3 + above * 0.03, @time * 0.4)) * 0.65
  glow = smoothstep(-4, 2, above) * exp(-max(above, 0) * 0.06) * folds
  shading.gray(stars) + srgb(0x3dffa8).mix(srgb(0xa55cff), saturate(above / 36)) * (glow * 0.6)
}

// ## Below it

// Where a point of the picture is on the flat ground.
fn on_ground(at: Vec2) -> Vec2 { vec2(at.x, 260) / (at.y - horizon + 26) }

fn Scenery.ice(self, at: Vec2, reflection: Rgb) -> Rgb {
  place = on_ground(at) * vec2(2.2, 1.3)
  jagged = place + vec2(noise(place * 6), noise(place * 6 + vec2(9, 9))) * 0.09
  crack = min((noise(jagged) - 0.5).abs(), (noise(jagged * 1.7 + vec2(5, 2)) - 0.4).abs() * 1.6)
  drifts = smoothstep(0.55, 0.9, noise(place * vec2(0.7, 2.2) + vec2(3, 8)))
  clear = (@look.ground * mix(1, 0.5, smoothstep(0, 90, at.y))).mix(
    reflection,
    exp((horizon - at.y) * 0.06) * 0.8,
  )
  clear.mix(@look.near_hills, smoothstep(0.012, 0, crack) * 0.4 + drifts * 0.4)
}

fn Scenery.beach(self, at: Vec2, reflection: Rgb) -> Rgb {
  place = on_ground(at)
  ridges = sin(place.y * 17 + noise(place * 4) * 7) * smoothstep(-10, 20, at.y)
  grains = noise(at * 5) - 0.5
  sand =
    @look.ground.mix(srgb(0xd9a55f), saturate(0.2 + ridges * 0.16 + grains * 0.15 + at.y * 0.004))

  shore = at.y + 9 + noise(vec2(at.x * 0.04, 2)) * 3
  surf = shore - sin(@time * 0.7 + at.x * 0.03) * 0.9
  sea = srgb(0x0b74b8).mix(srgb(0x3fd6cf), smoothstep(-9, 0, shore)).mix(reflection, 0.12)
  foam = smoothstep(-1.4, -0.4, surf + noise(at * vec2(0.5, 2)) * 0.8 - 0.4)
  (sand * mix(0.72, 1, smoothstep(1, 3, shore))).mix(
    sea.mix(shading.white, foam),
    cover(surf, @pixel_size),
  )
}

fn Scenery.surface(self, x: F32) -> F32 {
  waterline + sin(x * 0.3 + @time * 1.6) * 0.3 + sin(x * 0.13 - @time) * 0.3
}

fn Scenery.lake(self, at: Vec2, reflection: Rgb) -> Rgb {
  depth = at.y - @surface(at.x)
  if depth < 0 {
    return @look.ground.mix(reflection, mix(0.7, 0.1, smoothstep(horizon, -2, at.y)))
  }

  rays = noise(vec2((at.x - at.y * 0.5) * 0.14, @time * 0.3)) * exp(-depth * 0.07)
  water = @look.ground * (0.35 + rays * 0.9)
  place = on_ground(at) * vec2(9, 4.5)
  shimmer = vec2(@time * 0.25, @time * 0.1)
  caustics = (1 - (noise(place * 0.6 + shimmer) - noise(place * 0.8 - shimmer)).abs()).powi(10)
  bed = pebbles(place) * (0.7 + caustics * 0.9)
  water.mix(bed, smoothstep(lake_bed - 5, lake_bed + 22, at.y) * 0.6)
}

// Each row of pebbles is shifted, and each pebble has its own size and color.
fn pebbles(place: Vec2) -> Rgb {
  shifted = place + vec2(noise(vec2(floor(place.y) * 5, 1)) * 3, 0)
  which = shifted.map(floor)
  offset = shifted - which - vec2(0.5, 0.5)
  stone = srgb(0x4d7f80).mix(srgb(0x9aa88c), noise(which * 7)) * (0.9 - offset.y)
  size = 0.2 + noise(which * 11) * 0.3
  srgb(0x24565f).mix(stone, smoothstep(size, size - 0.06, offset.length()))
}

// The water in front of the leg, and the bright line of its surface.
pub fn Scenery.draw_water(self, edit pass: RenderPass) {
  view = pass.camera
  paint.area(edit pass, vec2(view.top_left.x, 0), vec2(view.top_left.x + view.size.x, 45), at => {
    depth = at.y - @surface(at.x)
    tinted = coat(
      shading.transparent,
      @look.ground * 0.6,
      cover(-depth, @pixel_size) * 0.3 * smoothstep(45, 28, at.y),
    )
    coat(tinted, srgb(0xdff8ff), cover(depth.abs() - 0.12, @pixel_size) * 0.8) * @look.lake
  })
}
