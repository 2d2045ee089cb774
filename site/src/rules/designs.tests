import ./circulation { Circulation }
import ./leg

test "a design stays inside the leg, and its lines never cross" (design: Design) {
  blood = Circulation(design.vessels(), vessels.fully_open)
  expect blood.circuits.size == design.lines().size
  expect design.lines().all(stroke => stroke.cells.all(cell => blood.flow_by_cell()[cell] > 0))
  expect design.lines().all(stroke => stroke.cells.all(leg.has))
}

expect Design.all.filter(design => design.vessels().has_bypass()) == [:bypassed]

test "a layout has all of a line until any one piece is gone" {
  cells = Design.side_by_side.lines()[0].cells
  var drawn = Design.bypassed.vessels()
  expect drawn.has_all(cells)

  drawn.erase(cells[each(0, 20, cells.size - 1)])
  expect not drawn.has_all(cells)
}
