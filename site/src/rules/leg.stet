// The leg's anatomy: its outline, the cells inside that, and where it joins the body.
import shading { Vec2, vec2 }
import ../shapes { blend, circle, limb }
import ./grid { Border, Cell }

pub const ankle = vec2(0.3, 16.5)
pub const toe_tips: [Vec2; 3] = [vec2(16.6, 17), vec2(15, 22.8), vec2(6, 25)]

// The distance to the outline of the flesh, which is negative inside it. The picture uses this too.
pub fn outline(at: Vec2) -> F32 {
  shank = limb(at, vec2(0, -3), vec2(0, 15.5), 3.9, 3.9)
  thigh = circle(at, vec2(0, -2.5), 6)
  var foot = min(web(at, toe_tips[0], toe_tips[1]), web(at, toe_tips[1], toe_tips[2]))
  for tip in toe_tips { foot = blend(foot, limb(at, ankle, tip, 3, 1.1), 0.8) }
  blend(blend(shank, thigh, 2), foot, 2)
}

// The web between two toes is a fan with a scallop out of its free edge.
fn web(at: Vec2, first: Vec2, second: Vec2) -> F32 {
  (middle, gap) = (first.mix(second, 0.5), second - first)
  fan = limb(at, ankle, middle, 1, gap.length() / 2)
  max(fan, -circle(at, middle - gap.perpendicular(), gap.length() * 1.1))
}

const flesh: List<Bool> = grid.cells.map(cell => outline(grid.center(cell)) < 0)

pub fn has(cell: Cell) -> Bool { flesh[cell] }

pub const cells: List<Cell> = grid.cells.filter(has)

pub fn neighbors(cell: Cell) -> List<Cell> { grid.neighbors(cell).filter(has) }

pub const borders: List<Border> = cells.flat_map(cell => {
  neighbors(cell).filter(next => cell < next).filter_map(next => grid.border_between(cell, next))
})

// The cell of the leg that's nearest to a place.
pub fn nearest(at: Vec2) -> Cell { nearest_of(cells, at) }

pub fn nearest_of(choices: [Cell], at: Vec2) -> Cell {
  var best = choices[0]
  for cell in choices {
    if (grid.center(cell) - at).length() < (grid.center(best) - at).length() { best = cell }
  }

  best
}

pub const toes: List<Cell> = toe_tips.map(nearest)

// Two arteries from the heart and three veins back to it take turns along the top row.
pub fn is_artery(cell: Cell) -> Bool { grid.row_of(cell) == 0 and grid.across_of(cell) is -2 | 2 }

pub fn is_vein(cell: Cell) -> Bool {
  grid.row_of(cell) == 0 and grid.across_of(cell) is -4 | 0 | 4
}

pub const arteries: List<Cell> = cells.filter(is_artery)
pub const veins: List<Cell> = cells.filter(is_vein)

pub fn touches_body(cell: Cell) -> Bool { grid.row_of(cell) == 0 }

// The foot lies flat, so each of its cells touches the ground.
pub fn touches_ground(cell: Cell) -> Bool { grid.center(cell).y > 16.2 or grid.across_of(cell) > 6 }

// How many of a cell's six sides are bare skin. Feathers cover the top two rows.
pub fn bare_sides(cell: Cell) -> Int {
  if grid.row_of(cell) < 2 { 0 } else { 6 - neighbors(cell).size }
}
