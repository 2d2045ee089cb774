// All of the bird's heat, in whole numbers. Other modules can only move it by these methods, so the
// rules here hold whatever they do.
import ./circulation { Circuit, Circulation, Flow }
import ./grid { Border, Cell }

// This much heat warms one cell by a degree Celsius. A cell at 0 °C holds none, so a cell's heat is
// also its temperature.
pub const degree = 100_000
pub const normal_temperature = 41 * degree

// The body is well mixed, and holds as much heat as this many cells.
pub const body_size = 1200

// A Rate is the share of a difference in temperature that's passed on at once, out of `whole`. Two
// cells would overshoot each other if that could be more than half.
pub const whole = 65_536
pub type Rate = Int where 0 <= it <= whole / 2

// Heat that comes in from something hotter than the bird counts as a negative loss.
pub data Losses { leg: Int = 0, feathers: Int = 0, breath: Int = 0 }

pub fn Losses.total(self) -> Int { @leg + @feathers + @breath }

pub fn Losses.since(self, earlier: Losses) -> Losses {
  Losses {
    leg: @leg - earlier.leg,
    feathers: @feathers - earlier.feathers,
    breath: @breath - earlier.breath,
  }
}

pub type Heat {
  pub readonly body: Int,
  pub readonly cells: List<Int>,
  pub readonly made: Int = 0,
  pub readonly lost: Losses = Losses {},
  at_start: Int,
} where cells.size == grid.cell_count
  // The heat that's been made always equals the heat that's been stored plus the heat that's lost.
  claim @made == (@body + @cells.sum() - @at_start) + (@lost.leg + @lost.feathers + @lost.breath)
  // No method can balance the books by moving their starting point.
  claim every method { @at_start == old @at_start }
  // These hold for any method that's added later, too. Heat only comes from `make`, and only the
  // methods that are named here can get rid of any, or reach the leg.
  claim every method except [make] { @made == old @made }
  claim every method except [lose_from_cell, lose_through_feathers, pant] { @lost == old @lost }
  claim every method except [conduct, conduct_from_body, pump, carry, lose_from_cell] {
    @cells == old @cells
  }
  // Moving heat around inside the bird never makes a spot that's hotter or colder than all were.
  claim every method except [make, lose_from_cell, lose_through_feathers, pant] {
    stays_in_range(old @warmth(), @warmth())
  }

// The body starts at its normal temperature, and the leg at the one that's given.
pub fn Heat.new(leg_temperature: Int) -> Heat {
  claim result.made == 0 and result.lost == Losses {}
  claim result.body_temperature() == 41 * degree
  claim every cell in result.cells { cell == leg_temperature }

  (body, cells) = (normal_temperature * body_size, List.filled(grid.cell_count, leg_temperature))
  Heat { body, cells, at_start: body + cells.sum() }
}

pub fn Heat.body_temperature(self) -> Int {
  claim result * body_size <= @body < (result + 1) * body_size

  @body.floor_div(body_size)
}

// How much more heat the bird holds than it did at the start. This counts what's in every cell.
pub fn Heat.stored(self) -> Int {
  claim @made == result + @lost.leg + @lost.feathers + @lost.breath

  @body + @cells.sum() - @at_start
}

// Where the bird's heat is.
pub spec data Warmth { body: Int, cells: [Int] }

pub spec fn Heat.warmth(self) -> Warmth { Warmth { body: @body, cells: @cells } }

pub spec fn Warmth.heated(self, amount: Int) -> Warmth { Warmth { ..self, body: @body + amount } }

// A range of temperatures.
pub spec data Range { low: Int, high: Int }

pub spec fn Range.has(self, temperature: Int) -> Bool { @low <= temperature <= @high }

pub spec fn Warmth.is_within(self, range: Range) -> Bool {
  range.has(@body.floor_div(body_size)) and every cell in @cells { range.has(cell) }
}

spec fn stays_in_range(before: Warmth, now: Warmth) -> Bool {
  every range: Range {
    if before.is_within(range) { now.is_within(range) }
  }
}

spec fn is_between(value: Int, a: Int, b: Int) -> Bool { min(a, b) <= value <= max(a, b) }

spec fn differ_only_at(now: [Int], before: [Int], changed: Cell) -> Bool {
  now.size == before.size and every k in 0..now.size { k == changed or now[k] == before[k] }
}

// The heat that passes from something at one temperature to something at another.
pub fn transferred(from: Int, to: Int, rate: Rate) -> Int {
  claim is_between(2 * result, 0, from - to)
  claim if rate > 0 and (from - to).abs() >= degree { result != 0 }
  claim (result * whole - (from - to) * rate).abs() < whole

  (from - to) * rate / whole
}

// ## Inside the bird

pub fn Heat.make(edit self, amount: Size) {
  claim identical(self, Heat { ..old self, body: old @body + amount, made: old @made + amount })

  @body += amount
  @made += amount
}

// Two neighbors trade heat.
pub fn Heat.conduct(edit self, border: Border, rate: Rate) {
  spec a = old @cells[border.first]
  spec b = old @cells[border.second]

  // The warmer one can only cool, by what the other gains, and never to below the other.
  claim if a >= b { a >= @cells[border.first] >= @cells[border.second] >= b }
  claim if a <= b { a <= @cells[border.first] <= @cells[border.second] <= b }
  claim @cells[border.first] + @cells[border.second] == a + b
  claim if rate > 0 and (a - b).abs() >= degree { @cells[border.first] != a }
  claim a - @cells[border.first] == transferred(a, b, rate)
  claim every cell in 0..grid.cell_count {
    cell == border.first or cell == border.second or @cells[cell] == (old @cells)[cell]
  }

  claim identical(self, Heat { ..old self, cells: @cells })

  amount = transferred(@cells[border.first], @cells[border.second], rate)
  @cells[border.first] -= amount
  @cells[border.second] += amount
}

// A cell at the top of the leg trades heat with the body.
pub fn Heat.conduct_from_body(edit self, cell: Cell, rate: Rate) {
  claim is_between(@cells[cell], old @cells[cell], old @body_temperature())
  claim is_between(@body_temperature(), old @body_temperature(), @cells[cell])
  claim @body + @cells[cell] == old (@body + @cells[cell])
  claim old @body - @body == transferred(old @body_temperature(), old @cells[cell], rate)
  claim differ_only_at(@cells, old @cells, cell)

  amount = transferred(@body_temperature(), @cells[cell], rate)
  @body -= amount
  @cells[cell] += amount
}

// ## In the blood

// The heart pushes the blood along each circuit. This is the only way that blood moves any heat.
pub fn Heat.pump(edit self, blood: Circulation) {
  claim @warmth() == pumped(old @warmth(), blood.circuits)
  claim every cell in 0..grid.cell_count {
    blood.circuits.any(circuit => circuit.path.has(cell)) or @cells[cell] == (old @cells)[cell]
  }

  claim if blood.circuits.is_empty() { identical(self, old self) }
  claim @made == old @made and @lost == old @lost

  for at, circuit in blood.circuits {
    invariant @warmth() == pumped(old @warmth(), blood.circuits[..at])

    @carry(circuit.path, circuit.flow)
  }
}

// Every circuit has its turn, once.
pub spec fn pumped(start: Warmth, circuits: [Circuit]) -> Warmth {
  last = circuits.last() else return start
  carried(pumped(start, circuits[..circuits.size - 1]), last.path, last.flow)
}

spec fn carried(start: Warmth, path: [Cell], flow: Flow) -> Warmth {
  body = start.body.floor_div(body_size)
  returning = upstream(body, start.cells, path, path.size)
  Warmth {
    body: start.body - share(body, flow) + share(returning, flow),
    cells: range_list(0, start.cells.size).map(cell => rinsed(body, start.cells, path, flow, cell)),
  }
}

// A cell's temperature once blood has gone along the path.
spec fn rinsed(body: Int, cells: [Int], path: [Cell], flow: Flow, cell: Int) -> Int {
  require 0 <= cell < cells.size

  k = path.find_where(it => it == cell) else return cells[cell]
  mixed(cells[cell], upstream(body, cells, path, k), flow)
}

// Each cell passes a share of its blood to the next, and the last one passes it to the body.
fn Heat.carry(edit self, path: [Cell], flow: Flow) {
  proved require circulation.never_repeats(path)
  spec before = old @cells
  spec body = old @body_temperature()

  claim @warmth() == carried(old @warmth(), path, flow)
  claim every k in 0..path.size {
    @cells[path[k]] == mixed(before[path[k]], upstream(body, before, path, k), flow)
  }

  claim every cell in 0..grid.cell_count { path.has(cell) or @cells[cell] == before[cell] }
  claim @made == old @made and @lost == old @lost

  var arriving = (@body_temperature() * flow).floor_div(whole)
  @body -= arriving
  for at, cell in path {
    invariant arriving == share(upstream(body, before, path, at), flow)
    invariant every k in at..path.size { @cells[path[k]] == before[path[k]] }
    invariant every k in 0..at {
      @cells[path[k]] == mixed(before[path[k]], upstream(body, before, path, k), flow)
    }

    leaving = (@cells[cell] * flow).floor_div(whole)
    @cells[cell] += arriving - leaving
    arriving = leaving
  }

  @body += arriving

  // The claims above go by position along the path, and `carried` goes by cell.
  prove every cell in 0..grid.cell_count {
    @cells[cell] == rinsed(body, before, path, flow, cell)
  } by {
    if path.find_where(it => it == cell) is some(k) {
      // The path never repeats, so this is the cell's only position.
      prove path[k] == cell
    } else {
      // The blood never came here.
      prove not path.has(cell)
    }
  }
}

// The temperature of the blood that comes to the path's cell number k.
spec fn upstream(body: Int, cells: [Int], path: [Cell], k: Int) -> Int {
  if 0 < k <= path.size and path[k - 1] < cells.size { cells[path[k - 1]] } else { body }
}

spec fn share(heat: Int, flow: Flow) -> Int { (heat * flow).floor_div(whole) }

// Blood can't make a cell warmer or cooler than both the cell and the blood were.
spec fn mixed(here: Int, arriving: Int, flow: Flow) -> Int {
  claim is_between(result, here, arriving)

  here - share(here, flow) + share(arriving, flow)
}

// ## To the outside

// A cell trades heat with the air, water or ground that it touches, which is too big to change.
pub fn Heat.lose_from_cell(edit self, cell: Cell, outside: Int, rate: Rate) {
  claim is_between(@cells[cell], old @cells[cell], outside)
  claim @lost.leg + @cells[cell] == old (@lost.leg + @cells[cell])
  claim @lost.leg - old @lost.leg == transferred(old @cells[cell], outside, rate)
  claim differ_only_at(@cells, old @cells, cell)
  claim @body == old @body and @lost == Losses { ..old @lost, leg: @lost.leg }

  amount = transferred(@cells[cell], outside, rate)
  @cells[cell] -= amount
  @lost.leg += amount
}

pub fn Heat.lose_through_feathers(edit self, air: Int, rate: Rate) {
  claim is_between(@body_temperature(), old @body_temperature(), air)
  claim old @body - @body == transferred(old @body_temperature(), air, rate)
  claim @cells == old @cells and @lost == Losses { ..old @lost, feathers: @lost.feathers }

  amount = transferred(@body_temperature(), air, rate)
  @body -= amount
  @lost.feathers += amount
}

// Panting evaporates water, which takes heat away however warm the air is.
pub fn Heat.pant(edit self, amount: Size) {
  claim @body == old @body - amount and @cells == old @cells
  claim @lost == Losses { ..old @lost, breath: old @lost.breath + amount }

  @body -= amount
  @lost.breath += amount
}
