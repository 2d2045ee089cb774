// A grid of six-sided cells. Columns run straight down, and odd ones sit half a cell lower.
// Places are measured in cells from the top of the leg's middle column, with y running down.
import json { Json }
import shading { Vec2, vec2 }

pub const columns = 28
pub const rows = 27
pub const cell_count = columns * rows

const middle_column = 6
pub const column_spacing: F32 = 0.8660254

// Cells are numbered along each row, from the top left.
pub type Cell = Int where 0 <= it < cell_count

pub const cells: List<Cell> = List.filled_by(cell_count, k => Cell(k))

// The cell that's `across` columns to the right of the leg's middle, in this row.
pub fn cell_at(across: Int, row: Int) -> Cell? {
  if not (-middle_column <= across < columns - middle_column and 0 <= row < rows) { return none }
  row * columns + middle_column + across
}

pub fn across_of(cell: Cell) -> Int { cell % columns - middle_column }

pub fn row_of(cell: Cell) -> Int { cell / columns }

pub fn center(cell: Cell) -> Vec2 { center_at(across_of(cell), row_of(cell)) }

fn center_at(across: Int, row: Int) -> Vec2 {
  vec2(F32(across) * column_spacing, F32(row) + F32(across & 1) / 2)
}

// How far down a cell is, in half cells.
fn depth(cell: Cell) -> Int { 2 * row_of(cell) + cell % 2 }

// Whether two cells share a side.
pub fn are_neighbors(a: Cell, b: Cell) -> Bool {
  // Their centers are a cell apart. Columns are √3 half cells apart, so this counts in half cells.
  spec right = a % columns - b % columns
  spec lower = 2 * (a / columns - b / columns) + a % columns % 2 - b % columns % 2
  claim result == (3 * right * right + lower * lower == 4)

  (sideways, down) = ((across_of(a) - across_of(b)).abs(), (depth(a) - depth(b)).abs())
  (sideways == 0 and down == 2) or (sideways == 1 and down == 1)
}

pub fn neighbors(cell: Cell) -> List<Cell> {
  offsets = [-columns - 1, -columns, -columns + 1, -1, 1, columns - 1, columns, columns + 1]
  offsets.filter_map(offset => Cell.of(cell + offset)).filter(other => are_neighbors(cell, other))
}

// The side that two cells share.
pub data Border { first: Cell, second: Cell } where first < second and are_neighbors(first, second)

Border is Json

pub spec fn Border.joins(self, a: Cell, b: Cell) -> Bool {
  (@first == a and @second == b) or (@first == b and @second == a)
}

pub fn border_between(a: Cell, b: Cell) -> Border? {
  claim (result is none) == not are_neighbors(a, b)
  claim if result is some(border) { border.first == min(a, b) and border.second == max(a, b) }

  if are_neighbors(a, b) { Border { first: min(a, b), second: max(a, b) } } else { none }
}

// The cells of a straight walk from one cell to another, without the first.
pub fn walk(from: Cell, to: Cell) -> List<Cell> {
  var steps = List<Cell>(), at = from
  while at != to {
    closer = neighbors(at).filter(next => steps_between(next, to) < steps_between(at, to))
    at = closer.min_by(next => off_line(next, from, to)) else panic("the grid has no holes")
    steps.push(at)
  }

  steps
}

pub fn steps_between(a: Cell, b: Cell) -> Int {
  sideways = (across_of(a) - across_of(b)).abs()
  max(sideways, (sideways + (depth(a) - depth(b)).abs()) / 2)
}

// This grows with a cell's distance from the line through two others.
pub fn off_line(cell: Cell, from: Cell, to: Cell) -> Int {
  (right, down) = (across_of(to) - across_of(from), depth(to) - depth(from))
  ((across_of(cell) - across_of(from)) * down - (depth(cell) - depth(from)) * right).abs()
}

// The cells of a line that goes straight from each corner to the next. A corner is a column,
// counted from the leg's middle, and a row.
pub fn line_through(corners: [(Int, Int)]) -> List<Cell> {
  var line = List<Cell>()
  for (across, row) in corners {
    corner = cell_at(across, row) else panic("a corner is off the grid")
    if line.last() is some(last) { line.append(walk(last, corner)) } else { line.push(corner) }
  }

  line
}
