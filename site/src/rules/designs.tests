import ./circulation { Circulation }
import ./leg

test "a design stays inside the leg, and its lines never cross" (design: Design) {
  blood = Circulation(design.vessels(), vessels.fully_open)
  expect blood.circuits.size == design.lines().size
  expect design.lines().all(stroke => stroke.cells.all(cell => blood.flow_by_cell()[cell] > 0))
  expect design.lines().all(stroke => stroke.cells.all(leg.has))
}
