// Turns an unsteady hand into vessels. A vein has to run right beside an artery without joining it,
// so the pen keeps to its column, steers round other vessels, and joins them where it starts and
// ends.
import shading { Vec2 }
import ./grid { Cell }
import ./leg
import ./vessels { Kind, Vessels }

pub type Tool = draw(Kind) | erase

// The pen stays in its column until the pointer is this far to one side.
const column_grip: F32 = 0.62

// It crosses a vessel if going round would take more than this many extra steps.
const longest_detour = 4

// Going back over this many of the latest cells takes them out again.
const retraceable = 4

// The eraser looks this often along the pointer's way, so that a quick hand skips no cell.
const rubbing_step: F32 = 0.25

// The dots at the top of the leg, where the heart's arteries and veins end.
const ends = leg.arteries + leg.veins
const end_radius: F32 = 0.6

// The cell that a tool is on, if the pointer is on the leg or just beside it. The pen can start in
// the body too, but there's nothing there to erase.
pub fn cell_under(at: Vec2, tool: Tool) -> Cell? {
  if leg.outline(at) >= 1 { return none }
  match tool {
    :draw(_) => aim(at)
    :erase => if is_in_body(at) { none } else { leg.nearest(at) }
  }
}

// Near the top of the leg, the arteries and veins draw the pen to them.
fn aim(at: Vec2) -> Cell {
  end = leg.nearest_of(ends, at)
  if at.y < end_radius and (grid.center(end).x - at.x).abs() < 1 { end } else { leg.nearest(at) }
}

fn is_in_body(at: Vec2) -> Bool { at.y < -end_radius }

// The ways that the keys can move the pen. A cell has two neighbors on each side: one in its own
// row, which zigzags, and one on the other slant.
pub type Arrow = up | down | left | right | left_aslant | right_aslant

// The cell that an arrow leads to, if that's in the leg.
pub fn next_cell(from: Cell, arrow: Arrow) -> Cell? {
  slant = if grid.across_of(from) % 2 == 0 { -1 } else { 1 }
  (right, down) = match arrow {
    :up => (0, -1)
    :down => (0, 1)
    :left => (-1, 0)
    :right => (1, 0)
    :left_aslant => (-1, slant)
    :right_aslant => (1, slant)
  }

  to = try grid.cell_at(grid.across_of(from) + right, grid.row_of(from) + down)
  if leg.has(to) { to } else { none }
}

// One press of the pointer. `loose_end` leads on from `cells` to a vessel that the pointer is on,
// and is forgotten if the pointer moves off again. `pointer` is where that was last seen.
pub type Stroke {
  tool: Tool,
  pub readonly before: Vessels,
  cells: List<Cell>,
  loose_end: List<Cell> = [],
  pointer: Vec2,
}

pub fn Stroke.new(tool: Tool, take before: Vessels, start: Cell) -> Stroke {
  Stroke { tool, before, cells: [start], pointer: grid.center(start) }
}

pub fn Stroke.tip(self) -> Cell { @loose_end.last() else @last_cell() }

fn Stroke.last_cell(self) -> Cell { @cells[@cells.size - 1] }

// The vessels as they'd be if the stroke ended now.
pub fn Stroke.vessels(self) -> Vessels {
  // The pen never takes out a piece or changes its kind, and the eraser never adds one.
  claim match @tool {
    :draw(_) => every border, kind in @before.pieces { result.pieces.get(border) == kind }
    :erase => every border, kind in result.pieces { @before.pieces.get(border) == kind }
  }

  var drawn = copy @before
  match @tool {
    :draw(kind) => drawn.draw(@cells + @loose_end, kind)
    :erase => for cell in @cells { drawn.erase(cell) }
  }

  drawn
}

pub fn Stroke.follow(edit self, pointer: Vec2) {
  if @tool == :erase { @rub_to(pointer) } else { @draw_to(pointer) }
  @pointer = pointer
}

// The pen follows the edge of the leg when the pointer is off it, but the eraser only takes out
// what the pointer passes over.
fn Stroke.rub_to(edit self, pointer: Vec2) {
  steps = ((pointer - @pointer).length() / rubbing_step).to_int_clamped() + 1
  for step in 1..=steps {
    at = @pointer.mix(pointer, F32(step) / F32(steps))
    under = cell_under(at, :erase) else continue
    in_column = leg.nearest(@steadied(at))
    cell = if (grid.center(in_column) - at).length() < 1 { in_column } else { under }
    if cell != @last_cell() { @cells.push(cell) }
  }
}

fn Stroke.draw_to(edit self, pointer: Vec2) {
  // The way between a dot and the heart is there already. So a stroke starts at the dot that the
  // pointer comes down by, and waits at the one that it goes up by.
  if not (is_in_body(pointer) and ends.has(@tip())) {
    @reach(aim(@steadied(pointer)))
  } else if @cells.size + @loose_end.size == 1 {
    @cells = [leg.nearest_of(ends, pointer)]
  }
}

fn Stroke.steadied(self, pointer: Vec2) -> Vec2 {
  column = grid.center(@last_cell()).x
  is_gripped = (pointer.x - column).abs() < column_grip and pointer.y > end_radius
  if is_gripped { Vec2 { x: column, y: pointer.y } } else { pointer }
}

pub fn Stroke.reach(edit self, target: Cell) {
  @loose_end.clear()
  if @tool == :erase {
    @cells.append(grid.walk(@last_cell(), target))
  } else if @cells.find(target) is some(k) and @cells.size - k <= retraceable {
    @cells.truncate(k + 1)
  } else if @is_taken(target) {
    @loose_end = @way_to(target)
  } else {
    @cells.append(@way_to(target))
  }
}

fn Stroke.is_taken(self, cell: Cell) -> Bool {
  ends.has(cell) or @cells.has(cell) or @before.touches(cell)
}

fn Stroke.way_to(self, target: Cell) -> List<Cell> {
  direct = way(@last_cell(), target, _ => true) else panic("the leg is all of one piece")
  round = way(@last_cell(), target, cell => not @is_taken(cell)) else return direct
  if round.size <= direct.size + longest_detour { round } else { direct }
}

// The straightest of the shortest ways through the leg, without its first cell.
fn way(from: Cell, to: Cell, is_free: fn(Cell) -> Bool) -> List<Cell>? {
  steps = steps_to(to, cell => cell == from or is_free(cell))
  var cells = List<Cell>(), at = from
  for left in reverse 0..(try steps.get(from)) {
    closer = leg.neighbors(at).filter(next => steps.get(next) == left)
    at = try closer.min_by(next => grid.off_line(next, from, to))
    cells.push(at)
  }

  cells
}

// How many steps from the goal each cell is, if there's a way there through free cells.
fn steps_to(goal: Cell, is_free: fn(Cell) -> Bool) -> Map<Cell, Int> {
  var steps = Map<Cell, Int>(), waiting = Deque<Cell>()
  steps[goal] = 0
  waiting.push_back(goal)
  while waiting.pop_front() is some(cell) {
    for next in leg.neighbors(cell) {
      if steps.has(next) or not is_free(next) { continue }
      steps[next] = steps[cell] + 1
      waiting.push_back(next)
    }
  }

  steps
}
