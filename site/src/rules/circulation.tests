import ./samples { cell, tangle, wandering, with_line }
import ./vessels { Kind, fully_open }

// This has 22 pieces: ten down, two across and ten up.
fn hairpin() -> Vessels {
  with_line(Vessels {}, :vessel, [(2, 0), (2, 10), (0, 10), (0, 0)])
}

fn flow_at(blood: Circulation, across: Int, row: Int) -> Int {
  blood.flow_by_cell()[cell(across, row)]
}

test "a loop is one circuit, which runs from the artery to the vein" {
  [circuit] = Circulation(hairpin(), 0).circuits else panic("there isn't just one circuit")
  expect circuit.path == grid.line_through([(2, 0), (2, 10), (0, 10), (0, 0)])
  expect circuit.flow == 760_000 / (22 + 14)
}

test "nothing flows in a loop with a gap, from vein to vein, or from artery to artery" {
  var broken = hairpin()
  broken.erase(cell(0, 5))
  expect Circulation(broken, fully_open).circuits.is_empty()

  vein_to_vein = with_line(Vessels {}, :vessel, [(0, 0), (0, 5), (4, 5), (4, 0)])
  expect Circulation(vein_to_vein, 0).circuits.is_empty()

  artery_to_artery = with_line(Vessels {}, :vessel, [(2, 0), (2, 5), (-2, 5), (-2, 0)])
  expect Circulation(artery_to_artery, 0).total_flow() == 0
}

test "a dead end gets no blood" {
  blood = Circulation(with_line(hairpin(), :vessel, [(2, 5), (4, 6), (4, 12)]), 0)
  expect flow_at(blood, 4, 8) == 0 and flow_at(blood, 2, 8) > 0
}

test "two ways back share the blood, and the shorter takes more" {
  // From the fork, one way back has 6 pieces and the other has 18.
  blood = Circulation(with_line(hairpin(), :vessel, [(2, 4), (4, 4), (4, 0)]), 0)
  expect (flow_at(blood, 4, 2) - 3 * flow_at(blood, 0, 2)).abs() <= 3
  expect flow_at(blood, 2, 2) == flow_at(blood, 4, 2) + flow_at(blood, 0, 2) > 0
}

test "a bypass carries nothing while it's shut, and more the wider it opens" {
  drawn = with_line(hairpin(), :bypass, [(2, 10), (4, 10), (4, 0)])
  flows = [0, 1, 4, 8].map(opening => flow_at(Circulation(drawn, Opening(opening)), 4, 5))
  expect 0 == flows[0] < flows[1] < flows[2] < flows[3]
}

// A slow, plain search for any way from an artery to a vein.
fn has_way_back(drawn: Vessels, opening: Opening) -> Bool {
  var reached = copy leg.arteries, done = 0
  while done < reached.size {
    at = reached[done]
    for next in grid.neighbors(at) {
      if drawn.is_open(at, next, opening) and not reached.has(next) { reached.push(next) }
    }

    done += 1
  }

  reached.any(leg.is_vein)
}

test "blood flows in any tangle that has a way back" (seed: u16, density: u8, opening: Opening) {
  drawn = tangle(seed, density)
  blood = Circulation(drawn, opening)
  expect (blood.total_flow() > 0) == has_way_back(drawn, opening)

  // The circuits carry what the pressures call for, but for rounding.
  carried = blood.flows()
  for step, flow in pressure.flows(drawn, opening) {
    expect 0 <= flow - (carried.get(step) else 0) < 60
  }
}

// A bypass that's fully open carries six times what a vessel does, and one that's half open a
// quarter of that.
test "one long way round carries what its length and width call for" (seed: u16, kind: Kind) {
  (opening, path) = (Opening(each(1, 4, 8)), wandering(seed))
  var drawn = Vessels {}
  drawn.draw(path, kind)
  [circuit] = Circulation(drawn, opening).circuits else panic("there isn't just one circuit")
  width = if kind == :vessel { 1.0 } else { 6.0 * F64(opening * opening) / 64.0 }
  expect circuit.path == path
  expect (F64(circuit.flow) - 760_000.0 / (F64(path.size - 1) / width + 14.0)).abs() < 1.0
}

test "some of those ways go through over half of the leg" {
  expect any seed in 0..20 { 2 * wandering(u16(seed)).size > leg.cells.size }
}
