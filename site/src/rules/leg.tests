test "the leg is all of one piece" {
  var reached: List<Cell> = [arteries[0]], done = 0
  while done < reached.size {
    for next in neighbors(reached[done]) {
      if not reached.has(next) { reached.push(next) }
    }

    done += 1
  }

  expect reached.sorted() == cells
}

test "the toes stand on the ground, and the top of the leg doesn't" {
  expect toes.size == 3 and toes.all(touches_ground)
  expect not cells.any(cell => touches_body(cell) and touches_ground(cell))
}

test "only the cells at the edge of the shank have bare skin" {
  row = cells.filter(cell => grid.row_of(cell) == 8)
  expect row.map(bare_sides) == [2, 0, 0, 0, 0, 0, 0, 0, 2]
}

expect arteries.map(grid.across_of) == [-2, 2] and veins.map(grid.across_of) == [-4, 0, 4]

test "the borders are all the pairs of the leg's cells that touch, each once" {
  var touching = List<(Cell, Cell)>()
  for a in cells {
    for b in cells {
      if a < b and (grid.center(a) - grid.center(b)).length() < 1.01 { touching.push((a, b)) }
    }
  }

  expect borders.map(border => (border.first, border.second)) == touching
}
