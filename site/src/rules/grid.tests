test "a cell's neighbors are just the cells whose centers are one unit away" (cell: Cell) {
  touching = cells.filter(other => { 0.99 < (center(other) - center(cell)).length() < 1.01 })

  expect neighbors(cell) == touching
}

test "a walk goes from neighbor to neighbor, by a shortest way" (from: Cell, to: Cell) {
  var at = from
  for next in walk(from, to) {
    expect are_neighbors(at, next)
    at = next
  }

  expect at == to
  expect walk(from, to).size == steps_between(from, to)
}

// `walk` goes by `steps_between`, so the test above would pass if both went the long way.
test "a cell is one step farther from a goal than its nearest neighbor is" (from: Cell, to: Cell) {
  nearest = neighbors(from).map(next => steps_between(next, to)).min() else panic("no neighbors")
  expect steps_between(from, to) == if from == to { 0 } else { nearest + 1 }
}

expect cell_at(-7, 0) is none and cell_at(22, 0) is none and cell_at(0, 27) is none
expect cell_at(-6, 0) == 0 and cell_at(21, 26) == cell_count - 1
