import ./vessels { Vessels }

const border = Border { first: 0, second: 1 }

test "a warm cell passes the given share of the difference to a cool one" {
  var heat = Heat(30 * degree)
  heat.lose_from_cell(1, -10 * degree, whole / 2)
  expect heat.cells[1] == 10 * degree

  heat.conduct(border, whole / 4)
  expect heat.cells[..3] == [25 * degree, 15 * degree, 30 * degree]
}

test "the books show what was made, what was kept and where the rest went" {
  var heat = Heat(21 * degree)
  heat.lose_through_feathers(33 * degree, whole / 8)
  heat.make(5 * degree)
  heat.pant(2 * degree)
  heat.lose_from_cell(7, 13 * degree, whole / 2)
  expect heat.made == 5 * degree
  expect heat.lost == Losses { leg: 4 * degree, feathers: degree, breath: 2 * degree }
  expect heat.stored() == -2 * degree
}

test "ground that's hotter than the foot is a negative loss" {
  var heat = Heat(30 * degree)
  heat.lose_from_cell(7, 50 * degree, whole / 4)
  expect heat.lost.leg == -5 * degree and heat.stored() == 5 * degree
}

test "the body warms the top of the leg, and hardly notices" {
  var heat = Heat(17 * degree)
  heat.conduct_from_body(6, whole / 2)
  expect heat.cells[6] == 29 * degree
  expect heat.body_temperature() == normal_temperature - degree / 100
}

test "blood carries heat downstream, one cell in each tick, and cools the body as it returns" {
  path = grid.line_through([(2, 0), (2, 2), (0, 2), (0, 0)])
  var drawn = Vessels {}, heat = Heat(0)
  drawn.draw(path, :vessel)
  blood = Circulation(drawn, 0)

  // With six pieces, 38,000 parts in 65,536 move on in each tick.
  heat.pump(blood)
  expect path.map(cell => heat.cells[cell]) == [2_377_319, 0, 0, 0, 0, 0, 0]
  expect heat.body == normal_temperature * body_size - 2_377_319

  heat.pump(blood)
  expect heat.cells[path[1]] == 1_378_450 and heat.cells[path[2]] == 0
  expect heat.stored() == 0
}
