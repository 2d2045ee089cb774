import ./samples { cell, with_line }
import ./vessels { Kind, Opening, Vessels }

// This goes down column 3, and back up column 4, which is just under the skin.
fn hairpin(kind: Kind) -> Vessels {
  with_line(Vessels {}, kind, [(2, 0), (3, 0), (3, 10), (4, 10), (4, 1)])
}

fn closed_hairpin(kind: Kind) -> Vessels { with_line(hairpin(kind), kind, [(4, 1), (4, 0)]) }

fn wall_between(drawn: Vessels, opening: Opening, a: Cell, b: Cell) -> (Rate, Bool) {
  walls = Contacts(Circulation(drawn, opening), :ice).walls
  found = walls.first_where(it => it.border == grid.border_between(a, b)) else panic("no wall")
  (found.rate, found.parts_streams)
}

// In a tick, 4 a second is 2,185 parts in 65,536, and 0.7 a second is 382.
const thin: (Rate, Bool) = (2185, true)
const fleshy: (Rate, Bool) = (382, false)

test "a wall is only thin between two streams of blood" {
  drawn = closed_hairpin(:vessel)
  expect wall_between(drawn, 0, cell(3, 5), cell(4, 5)) == thin
  expect wall_between(drawn, 0, cell(3, 5), cell(3, 6)) == fleshy
  expect wall_between(drawn, 0, cell(3, 5), cell(2, 5)) == fleshy
  expect wall_between(hairpin(:vessel), 0, cell(3, 5), cell(4, 5)) == fleshy
}

test "a trickle is a stream, and a bypass that's shut isn't" {
  expect wall_between(closed_hairpin(:bypass), 1, cell(3, 5), cell(4, 5)) == thin
  expect wall_between(closed_hairpin(:bypass), 0, cell(3, 5), cell(4, 5)) == fleshy
}

test "a bypass between two streams is a wall until it opens" {
  drawn = with_line(closed_hairpin(:vessel), :bypass, [(3, 5), (4, 5)])
  expect wall_between(drawn, 0, cell(3, 5), cell(4, 5)) == thin
  expect wall_between(drawn, 1, cell(3, 5), cell(4, 5)) == fleshy
}

// The cell has two bare sides, and the breeze on the sand is five times still air. So that's 0.08 a
// second when it's pale, 0.49 when it's half flushed, and 0.9 at most.
test "skin loses more as blood flushes it, up to a limit" {
  rates = [0, 3000, 6000, 60_000].map(flow => exposure(cell(4, 8), :sand, flow)?.rate else 0)
  expect rates == [44, 268, 492, 492]
}

test "the foot touches the ground, the shank's edge the air or water, and its middle nothing" {
  expect exposure(leg.toes[0], :sand, 0)?.outside == 46 * degree
  expect exposure(cell(4, 8), :sand, 0)?.outside == 23 * degree
  expect exposure(cell(4, 8), :water, 0)?.outside == 4 * degree
  expect exposure(cell(0, 8), :sand, 0) is none
}
