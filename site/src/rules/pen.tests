import random
import shading { vec2 }
import ../shapes
import ./bird { Bird }
import ./health
import ./designs { Design }
import ./samples { cell, with_line }

fn line(corners: [(Int, Int)]) -> Vessels { with_line(Vessels {}, :vessel, corners) }

test "a shaky hand can draw a vein right beside an artery, without joining it" (seed: u16) {
  var rng = random.new(seed)
  var stroke = Stroke(:draw(:vessel), line([(-2, 0), (-1, 0), (-1, 14)]), cell(-1, 14))
  stroke.reach(cell(0, 14))

  // The hand strays as far as the artery's far side, and most of the way to the next column.
  for k in 0..45 {
    stroke.follow(vec2(F32(rng.float() * 1.7 - 1.1), 14 - F32(k) * 0.3))
  }

  stroke.follow(vec2(0, -1))
  expect stroke.vessels() == line([(-2, 0), (-1, 0), (-1, 14), (0, 14), (0, 0)])
}

test "a stroke that ends on a vessel joins it" {
  var stroke = Stroke(:draw(:bypass), Design.side_by_side.vessels(), cell(-4, 0))
  stroke.reach(cell(-4, 15))
  stroke.reach(cell(-1, 16))
  expect stroke.vessels() == Design.bypassed.vessels()
}

test "a stroke right across a vessel joins it too" {
  var stroke = Stroke(:draw(:vessel), line([(0, 0), (0, 20)]), cell(-2, 7))
  stroke.reach(cell(2, 7))
  expect stroke.vessels().pieces.size == 20 + 4
  expect stroke.vessels().joined_to(cell(0, 7)).size == 4
}

test "a stroke is of the pen's kind all along, even if it ends in the open" (kind: Kind) {
  var stroke = Stroke(:draw(kind), Vessels {}, cell(2, 0))
  stroke.reach(cell(2, 6))
  expect stroke.vessels().pieces.values() == List.filled(6, kind)
}

test "a stroke goes round the end of a vessel if that's near, and cuts across if it's far" {
  (end, is_joined) = each((8, false), (12, true))
  var stroke = Stroke(:draw(:vessel), line([(0, 0), (0, end)]), cell(-2, 7))
  stroke.reach(cell(2, 7))
  expect (stroke.vessels().joined_to(cell(0, 7)).size == 4) == is_joined
  expect stroke.vessels().joined_to(cell(0, end)).size == 1 and stroke.tip() == cell(2, 7)
}

test "going back over a stroke takes it out" {
  var stroke = Stroke(:draw(:vessel), Vessels {}, cell(2, 0))
  for row in [8, 6, 5] { stroke.reach(cell(2, row)) }
  expect stroke.vessels() == line([(2, 0), (2, 5)])
}

test "the eraser takes out all that it passes over, and nothing beside it" {
  var stroke = Stroke(:erase, line([(-1, 2), (-1, 14), (0, 14), (0, 2)]), cell(0, 2))
  stroke.reach(cell(0, 14))
  expect stroke.vessels() == line([(-1, 2), (-1, 14)])
}

test "wherever the pointer goes, the vessel is unbroken and inside the leg" (moves: [(i8, i8); 6]) {
  var stroke = Stroke(:draw(:vessel), Vessels {}, cell(2, 0))
  for (x, y) in moves { stroke.follow(vec2(F32(x), F32(y)) / 4) }
  path = stroke.cells + stroke.loose_end
  expect path.all(leg.has)
  for k in 1..path.size { expect stroke.vessels().is_open(path[k - 1], path[k], 0) }
}

expect cell_under(vec2(12, 6), :draw(:vessel)) is none
expect cell_under(vec2(1.2, -2), :draw(:vessel)) == cell(2, 0)

test "one freehand stroke, as the advice describes it, keeps a duck well on the ice" {
  set_time_limit(120s)
  var rng = random.new(each(0..8))
  corners = [
    (-1.7, 0.0), (-1.7, 17.5), (6.0, 24.0), (8.0, 21.5), (14.5, 22.0), (12.0, 19.5), (15.5, 17.5),
    (13.0, 16.2), (-0.9, 15.5), (-0.9, 1.5), (0.0, -1.0),
  ]
  var stroke = Stroke(:draw(:vessel), Vessels {}, cell(-2, 0))
  for k in 1..corners.size {
    (from, to) = (corners[k - 1], corners[k])
    for step in 1..=30 {
      at = vec2(F32(from.0), F32(from.1)).mix(vec2(F32(to.0), F32(to.1)), F32(step) / 30)
      stroke.follow(at + vec2(F32(rng.float() - 0.5), F32(rng.float() - 0.5)) * 0.6)
    }
  }

  var bird = Bird(stroke.vessels(), :ice)
  bird.run_for(60)
  expect bird.blood.circuits.size == 1
  expect health.of(bird) == :well
}

test "from any cell, one arrow leads to each of its neighbors, and none leads anywhere else" {
  for from in leg.cells {
    expect Arrow.all.filter_map(arrow => next_cell(from, arrow)).sorted() == leg.neighbors(from)
  }
}

// ## The pointer above the leg

// Presses at the first place, and moves smoothly through the others.
fn dragged(tool: Tool, before: Vessels, places: [Vec2]) -> Vessels {
  var stroke = Stroke(tool, before, cell_under(places[0], tool) else return before)
  for k in 1..places.size {
    for step in 1..=40 { stroke.follow(places[k - 1].mix(places[k], F32(step) / 40)) }
  }

  stroke.vessels()
}

const heart = vec2(0, -4.9)

// This goes from the right artery to the right vein.
const hairpin: List<Vec2> = [vec2(1.73, 0), vec2(1.73, 9), vec2(3.46, 9), vec2(3.46, 0)]

test "a stroke can begin at the heart, or go on to it" {
  (from_heart, to_heart): (List<Vec2>, List<Vec2>) = each(
    ([], [vec2(3, -2.7), vec2(2.2, -3.9)]),
    ([], [vec2(3, -2.7), heart]),
    ([heart, vec2(1.3, -3)], []),
  )

  expect dragged(:draw(:vessel), Vessels {}, from_heart + hairpin + to_heart)
    == line([(2, 0), (2, 9), (3, 8), (4, 9), (4, 0)])
}

type Dot = Int where 0 <= it < 5

test "what the pointer does up in the body makes no difference to a stroke" (
  kind: Kind,
  first: Dot,
  last: Dot,
  earlier: [(i8, u8); 2],
  later: [(i8, u8); 3],
) {
  dots = leg.arteries + leg.veins
  (from, to) = (grid.center(dots[first]), grid.center(dots[last]))
  in_leg = [from + vec2(0, -1), from + vec2(0, 9), to + vec2(0, 9), to + vec2(0, -1)]
  drawn = dragged(:draw(kind), Vessels {}, in_leg)
  expect dragged(:draw(kind), Vessels {}, earlier.map(in_body) + in_leg + later.map(in_body))
    == drawn

  if from != to {
    expect dots.filter(dot => drawn.touches(dot)).map(grid.center).sorted_by(at => at.x)
      == [from, to].sorted_by(at => at.x)
  }
}

// Somewhere among the great vessels, above the dots.
fn in_body(place: (i8, u8)) -> Vec2 { vec2(F32(place.0) / 32, -1 - F32(place.1) / 50) }

// ## The eraser off the leg

test "an eraser that slips off the leg takes out nothing there" {
  places: List<Vec2> = each(
    [vec2(3, 6), vec2(16, 8)],
    [vec2(-5.5, 0), vec2(-9, 2), vec2(-9, 20)],
    [vec2(-5.5, 0), heart, vec2(5, -2)],
    [heart],
  )

  expect dragged(:erase, Design.bypassed.vessels(), places) == Design.bypassed.vessels()
}

// A quick hand gives the page only a few places, so the pointer jumps from each to the next.
test "the eraser takes out every cell that the pointer crosses, and none that it's far from" (
  start: Cell,
  moves: [(i8, i8); 3],
) {
  expect_clean_rub(
    leg.nearest(grid.center(start)),
    moves.map(((x, y)) => vec2(F32(x), F32(y)) / 8 + vec2(5, 10)),
  )
}

test "keeping to its column doesn't pull the eraser back onto the leg" {
  expect_clean_rub(cell(-6, 0), [vec2(6.5, 1.125), vec2(3.5, 10)])
}

fn expect_clean_rub(first: Cell, moves: List<Vec2>) {
  places = [grid.center(first)] + moves
  var mesh = Vessels {}
  for border in leg.borders { mesh.draw([border.first, border.second], :vessel) }
  var stroke = Stroke(:erase, mesh, first)
  for at in moves { stroke.follow(at) }

  left = stroke.vessels()
  for border in leg.borders {
    miss = min(distance_from(places, border.first), distance_from(places, border.second))
    if miss < 0.2 { expect not left.pieces.has(border) }

    // The skin counts as part of the leg, and is nearly two cells from the middle of some.
    if miss > 2 { expect left.pieces.has(border) }
  }
}

fn distance_from(line: [Vec2], to: Cell) -> F32 {
  var least: F32 = 99
  for k in 1..line.size {
    least = min(least, shapes.limb(grid.center(to), line[k - 1], line[k], 0, 0))
  }

  least
}
