import ./designs { Design }
import ./grid
import ./samples { tangle }
import ./units { celsius, watts }

fn settled(design: Design, place: Place) -> Bird {
  var bird = Bird(design.vessels(), place)
  bird.run_for(50)
  bird
}

fn temperature_at(bird: Bird, across: Int, row: Int) -> F64 {
  celsius(bird.heat.cells[samples.cell(across, row)])
}

test "on ice, vessels side by side lose under a third of what vessels far apart do" {
  (close, apart) = (settled(:side_by_side, :ice), settled(:far_apart, :ice))
  expect 0 < 3 * close.losing.leg < apart.losing.leg
  expect close.reflexes.shivering == 0 and apart.reflexes.shivering == 100
}

test "side by side, blood is cold by the ankle and warm again by the top" {
  bird = settled(:side_by_side, :ice)
  expect temperature_at(bird, -1, 16) < 14.0 and temperature_at(bird, 0, 0) > 33.0

  // At every height, the heat has somewhere cooler to go.
  for row in 1..16 {
    expect temperature_at(bird, -1, row - 1) > temperature_at(bird, 0, row)
  }
}

test "a foot with no blood freezes" {
  expect leg.toes.all(toe => settled(:empty, :ice).heat.cells[toe] < 0)
}

test "a bypass saves the bird from panting" {
  place = each(Place.sand, Place.bath)
  (without, bypassed) = (settled(:side_by_side, place), settled(:bypassed, place))
  expect without.reflexes.panting > 0
  expect bypassed.reflexes.panting == 0 and bypassed.reflexes.opening > 0
  expect watts(bypassed.losing.leg - without.losing.leg) > 2.0
}

test "a bypass shuts again when the bath is over, and then costs nothing" {
  var bird = settled(:bypassed, :bath)
  bird.move_to(:water)
  bird.run_for(50)
  expect bird.reflexes.opening == 0 and bird.blood.circuits.size == 1
  expect watts(bird.losing.leg - settled(:side_by_side, :water).losing.leg).abs() < 0.05
}

test "a bird that has settled loses what it makes" {
  place = each(Place.ice, Place.sand)
  var bird = settled(:side_by_side, place)

  // The last few degrees of a cold foot on hot sand come slowly.
  bird.run_for(30)
  expect watts(bird.making.total() - bird.losing.total()).abs() < 0.15
}

test "no cell gets colder or hotter than all around it" (changes: [(Design, Place); 4]) {
  var bird = Bird(Vessels {}, :ice)
  for (design, place) in changes {
    bird.set_vessels(design.vessels())
    bird.move_to(place)
    bird.run_for(1)
    expect bird.heat.cells.all(cell => -20 * degree <= cell <= 46 * degree)
    expect bird.heat.made == bird.heat.stored() + bird.heat.lost.total()
  }
}

expect top_row.map(grid.across_of) == List.filled_by(13, k => k - 6)
expect top_row.all(cell => grid.row_of(cell) == 0)

// The claims are about calls that return, so this looks for a leg on which one doesn't.
test "any tangle of vessels can be lived in" (seed: u16, density: u8, place: Place) {
  var bird = Bird(Design.side_by_side.vessels(), :bath)
  bird.run_for(10)
  expect bird.blood.opening > 0

  bird.set_vessels(tangle(seed, density))
  bird.move_to(place)
  bird.run_for(1)
  expect bird.heat.cells.all(cell => -20 * degree <= cell <= 46 * degree)
}
