import random
import ./vessels { Kind, fully_open }

fn with_line(take drawn: Vessels, corners: [(Int, Int)], kind: Kind = :vessel) -> Vessels {
  drawn.draw(grid.line_through(corners), kind)
  drawn
}

// This has 22 pieces: ten down, two across and ten up.
fn hairpin() -> Vessels { with_line(Vessels {}, [(2, 0), (2, 10), (0, 10), (0, 0)]) }

fn flow_at(blood: Circulation, across: Int, row: Int) -> Int {
  blood.flow_by_cell()[grid.cell_at(across, row) else panic("off the grid")]
}

test "a loop is one circuit, which runs from the artery to the vein" {
  [circuit] = Circulation(hairpin(), 0).circuits else panic("there isn't just one circuit")
  expect circuit.path == grid.line_through([(2, 0), (2, 10), (0, 10), (0, 0)])
  expect circuit.flow == 760_000 / (22 + 14)
}

test "nothing flows in a loop with a gap, from vein to vein, or from artery to artery" {
  var broken = hairpin()
  broken.erase(grid.cell_at(0, 5) else panic("off the grid"))
  expect Circulation(broken, fully_open).circuits.is_empty()
  expect Circulation(with_line(Vessels {}, [(0, 0), (0, 5), (4, 5), (4, 0)]), 0).circuits.is_empty()
  expect Circulation(with_line(Vessels {}, [(2, 0), (2, 5), (-2, 5), (-2, 0)]), 0).total_flow() == 0
}

test "a dead end gets no blood" {
  blood = Circulation(with_line(hairpin(), [(2, 5), (4, 6), (4, 12)]), 0)
  expect flow_at(blood, 4, 8) == 0 and flow_at(blood, 2, 8) > 0
}

test "two ways back share the blood, and the shorter takes more" {
  // From the fork, one way back has 6 pieces and the other has 18.
  blood = Circulation(with_line(hairpin(), [(2, 4), (4, 4), (4, 0)]), 0)
  expect (flow_at(blood, 4, 2) - 3 * flow_at(blood, 0, 2)).abs() <= 3
  expect flow_at(blood, 2, 2) == flow_at(blood, 4, 2) + flow_at(blood, 0, 2) > 0
}

test "a bypass carries nothing while it's shut, and more the wider it opens" {
  drawn = with_line(hairpin(), [(2, 10), (4, 10), (4, 0)], :bypass)
  flows = [0, 1, 4, 8].map(opening => flow_at(Circulation(drawn, Opening(opening)), 4, 5))
  expect 0 == flows[0] < flows[1] < flows[2] < flows[3]
}

// A slow, plain search for any way from an artery to a vein.
fn has_way_back(drawn: Vessels, opening: Opening) -> Bool {
  var reached = copy leg.arteries, done = 0
  while done < reached.size {
    at = reached[done]
    for next in grid.neighbors(at) {
      if drawn.is_open(at, next, opening) and not reached.has(next) { reached.push(next) }
    }

    done += 1
  }

  reached.any(leg.is_vein)
}

// Each piece in the leg is drawn with a chance of so many in 255.
pub fn tangle(seed: u16, density: u8) -> Vessels {
  var drawn = Vessels {}, rng = random.new(seed)
  for border in leg.borders {
    kind: Kind = if rng.chance(0.3) { :bypass } else { :vessel }
    if rng.below(255) < density { drawn.draw([border.first, border.second], kind) }
  }

  drawn
}

test "blood flows in any tangle that has a way back" (seed: u16, density: u8, opening: Opening) {
  drawn = tangle(seed, density)
  blood = Circulation(drawn, opening)
  expect (blood.total_flow() > 0) == has_way_back(drawn, opening)

  // The circuits carry what the pressures call for, but for rounding.
  carried = blood.flows()
  for step, flow in pressure.flows(drawn, opening) {
    expect 0 <= flow - (carried.get(step) else 0) < 60
  }
}

// A way from the right artery to the right vein that wanders all over the leg. It's found by
// walking at random, and backing out of each dead end.
pub fn wandering(seed: u16) -> List<Cell> {
  [artery, first] = grid.line_through([(2, 0), (2, 1)]) else panic("that's two cells")
  [last, vein] = grid.line_through([(4, 1), (4, 0)]) else panic("that's two cells")
  var path: List<Cell> = [first], seen = Set.of([first]), rng = random.new(seed)
  loop {
    ways = leg.neighbors(path[path.size - 1]).filter(next => grid.row_of(next) > 0)
    fresh = ways.filter(next => next != last and not seen.has(next))
    if not fresh.is_empty() {
      path.push(fresh[rng.below(fresh.size)])
      _ = seen.add(path[path.size - 1])
    } else if ways.has(last) {
      return [artery] + path + [last, vein]
    } else {
      _ = path.pop()
    }
  }
}

// A bypass that's fully open carries six times what a vessel does, and one that's half open a
// quarter of that.
test "one long way round carries what its length and width call for" (seed: u16, kind: Kind) {
  (opening, path) = (Opening(each(1, 4, 8)), wandering(seed))
  var drawn = Vessels {}
  drawn.draw(path, kind)
  [circuit] = Circulation(drawn, opening).circuits else panic("there isn't just one circuit")
  width = if kind == :vessel { 1.0 } else { 6.0 * F64(opening * opening) / 64.0 }
  expect circuit.path == path
  expect (F64(circuit.flow) - 760_000.0 / (F64(path.size - 1) / width + 14.0)).abs() < 1.0
}

test "some of those ways go through over half of the leg" {
  expect any seed in 0..20 { 2 * wandering(u16(seed)).size > leg.cells.size }
}
