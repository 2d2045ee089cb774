// Sparks of warmth. Each leaves the heart, goes where the heat really goes, and either comes home
// or is lost.
import gpu
import graphics { RenderPass }
import random { Rng }
import shading { Quad, Rgb, Rgba, Vec2, direction, exp, saturate, smoothstep, srgb, vec2 }
import ../rules/bird { Bird }
import ../rules/currents { Current, Hop }
import ../rules/grid { Cell }
import ../rules/leg
import ../shapes
import ./heart
import ./paint
import ./tubes

// The number doesn't grow with the flow, since more would hide the blood's own color.
const sparks_per_second = 5.5
const most_sparks = 400
const trail_length = 5

// Heat creeps through flesh far more slowly than this, but nobody would wait to see it.
const longest_hop: F32 = 0.45

// Unless the blood changes course, the odds are only worked out again after this many seconds.
const survey_interval = 0.25

pub type Fate = bound_for(Cell) | home(by: Cell) | lost

// A spark is `progress` of the way through a hop that takes `duration` seconds. `flare` fades from
// 1 after it takes a shortcut.
pub data Spark {
  fate: Fate,
  from: Vec2,
  to: Vec2,
  duration: F32,
  trail: [Vec2; trail_length],
  progress: F32 = 0,
  flare: F32 = 0,
  took_shortcut: Bool = false,
}

pub type Sparks {
  pub readonly all: List<Spark> = [],
  currents: List<List<Current>> = [],
  next_survey: F64 = 0.0,
  surveyed_flow: Int = 0,
  rng: Rng,
}

pub fn Sparks.new() -> Sparks { Sparks { rng: random.new(1) } }

// ## Moving

pub fn Sparks.step(edit self, bird: Bird, seconds: F64) {
  @next_survey -= seconds
  if @next_survey <= 0.0 or @surveyed_flow != bird.blood.total_flow() {
    @currents = currents.by_cell(bird)
    (@next_survey, @surveyed_flow) = (survey_interval, bird.blood.total_flow())
  }

  for circuit in bird.blood.circuits {
    expected = sparks_per_second * seconds * F64(circuit.flow) / F64(@surveyed_flow)
    if @all.size < most_sparks and @rng.float() < expected { @all.push(Spark(circuit.path[0])) }
  }

  for edit spark in @all {
    spark.glide(F32(seconds))
    if spark.progress >= 1 and spark.fate is :bound_for(cell) {
      spark.hop_on(cell, @currents[cell], bird, edit @rng)
    }
  }

  @all.retain(spark => spark.progress < 1)
}

fn Spark.new(artery: Cell) -> Spark {
  from = heart.along_trunk(artery, 0.35)
  Spark {
    fate: :bound_for(artery),
    from,
    to: grid.center(artery),
    duration: 0.7,
    trail: [from; trail_length],
  }
}

fn Spark.place(self) -> Vec2 {
  done = min(@progress, 1)
  if @fate is :home(vein) { heart.along_trunk(vein, 1 - done) } else { @from.mix(@to, done) }
}

// Each point of the trail chases the one before it.
fn Spark.glide(edit self, seconds: F32) {
  @progress += seconds / @duration
  @flare = max(@flare - seconds * 1.1, 0)
  var ahead = @place()
  for edit point in @trail {
    point = point.mix(ahead, saturate(seconds * 30))
    ahead = point
  }
}

// Picks the next hop by its odds. In a cell that no heat leaves, the spark just goes out.
fn Spark.hop_on(edit self, cell: Cell, ways: [Current], bird: Bird, edit rng: Rng) {
  hop = ways[rng.weighted(ways.map(way => way.rate)) else return].hop
  dwell = F32(tubes.slow_motion / ways.sum(way => way.rate))
  (@from, @progress, @duration) = (@to, 0, min(dwell, longest_hop))
  match hop {
    :downstream(next) | :shortcut(next) | :through_flesh(next) => {
      (@fate, @to) = (:bound_for(next), tubes.joint(bird.blood.vessels, next))
    }
    :to_heart => (@fate, @to, @duration) = (:home(cell), heart.center, 1.1)
    :outside => (@fate, @to, @duration) = (:lost, @from + escape(cell, F32(rng.float())), 1.8)
  }

  if hop is :shortcut(_) { (@flare, @took_shortcut, @duration) = (1, true, longest_hop) }
}

// Lost warmth sinks into the ground, or drifts away from the skin.
fn escape(cell: Cell, chance: F32) -> Vec2 {
  if leg.touches_ground(cell) { return direction(1.2 + chance * 1.2) * 4.5 }
  vec2(shading.sign(grid.center(cell).x) * 4.5, -1 - chance * 2.5)
}

// ## Drawing

data Streak { from: Vec2, to: Vec2, radius: F32, color: Rgb, opacity: F32 }

pub fn Sparks.draw(self, edit pass: RenderPass) {
  pass.draw_quads(
    gpu.Buffer.of(@all.flat_map(spark => spark.streaks())),
    :premultiplied,
    streak => Quad.stroke(streak.from, streak.to + vec2(0.001, 0), streak.radius * 4),
    (pixel, streak) => streak.color_at(pixel.position_2d()),
  )
}

fn Spark.streaks(self) -> List<Streak> {
  fading = if @fate is :bound_for(_) { 1 } else { smoothstep(1, 0.5, @progress) }
  color = if @fate == :lost {
    srgb(0xff6a2b)
  } else if @took_shortcut {
    srgb(0xffd21f)
  } else {
    srgb(0xfff6e0)
  }

  radius = (if @fate == :lost { 0.17 + @progress * 0.16 } else { 0.13 }) + @flare * 0.13
  List.filled_by(trail_length - 1, k => {
    nearness = F32(k + 1) / F32(trail_length - 1)
    (from, to) = (@trail[trail_length - 1 - k], @trail[trail_length - 2 - k])
    Streak { from, to, radius: radius * (0.4 + nearness * 0.6), color, opacity: fading * nearness }
  })
}

// The core covers what's behind it, and the halo only adds light.
fn Streak.color_at(self, at: Vec2) -> Rgba {
  distance = shapes.limb(at, @from, @to, 0, 0) / @radius
  halo = exp(-distance * 0.9) * smoothstep(4, 2.5, distance) * 0.22
  paint.coat((@color * halo).with_alpha(0), @color, smoothstep(1.15, 0.75, distance)) * @opacity
}
