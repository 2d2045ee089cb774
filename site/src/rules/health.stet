// How the bird is doing at this moment.
import ./bird { Bird }
import ./circulation { Circulation }
import ./grid { Cell }
import ./leg

// The worst comes first, which `worse` relies on.
pub type Health = no_circuit | starved_toe | shivering | panting | frozen_toe | well

// A case's number is its place in the type's list, so the lower one is the worse.
pub fn worse(a: Health, b: Health) -> Health {
  claim (result == a or result == b) and gravity(result) == max(gravity(a), gravity(b))

  if Int(a) < Int(b) { a } else { b }
}

// The worst of what's wrong with the bird.
pub fn of(bird: Bird) -> Health {
  claim (result == :well) == (feeds_every_toe(bird.blood) and warmth(bird) == :well)
  claim (result == :no_circuit) == bird.blood.circuits.is_empty()
  claim if feeds_every_toe(bird.blood) {
    result == warmth(bird)
  } else {
    result is :no_circuit | :starved_toe
  }

  if bird.blood.circuits.is_empty() { return :no_circuit }
  if feeds_every_toe(bird.blood) { warmth(bird) } else { :starved_toe }
}

// The same, for a caller that already knows whether the toes are fed, which is slow to find out.
pub fn given_feeding(bird: Bird, are_toes_fed: Bool) -> Health {
  proved require are_toes_fed == feeds_every_toe(bird.blood)
  claim result == of(bird)

  if are_toes_fed { return warmth(bird) }
  if bird.blood.circuits.is_empty() { :no_circuit } else { :starved_toe }
}

// Blood that flows within this many cells of a toe's tip is near enough to feed it.
const feeding_reach = 3

pub fn is_fed(tip: Cell, blood: Circulation) -> Bool {
  claim result == any cell in leg.cells {
    grid.steps_between(cell, tip) <= 3 and blood.circuits.any(circuit => circuit.path.has(cell))
  }

  flows = blood.flow_by_cell()
  leg.cells.any(cell => flows[cell] > 0 and grid.steps_between(cell, tip) <= feeding_reach)
}

pub fn feeds_every_toe(blood: Circulation) -> Bool {
  claim result == every tip in leg.toes { is_fed(tip, blood) }

  not blood.circuits.is_empty() and leg.toes.all(tip => is_fed(tip, blood))
}

// How the bird is, leaving out where the blood goes. This is quick enough to ask at every tick.
pub fn warmth(bird: Bird) -> Health {
  claim (result == :well)
    == (bird.reflexes.shivering == 0
      and bird.reflexes.panting == 0
      and every tip in leg.toes { bird.heat.cells[tip] >= 0 })
  claim (result == :shivering) == (bird.reflexes.shivering > 0)
  claim (result == :panting) == (bird.reflexes.panting > 0)
  claim result is :shivering | :panting | :frozen_toe | :well

  if bird.reflexes.shivering > 0 { return :shivering }
  if bird.reflexes.panting > 0 { return :panting }
  if leg.toes.any(tip => bird.heat.cells[tip] < 0) { :frozen_toe } else { :well }
}

// ## The words of the claims
// This spells out the order, so that it doesn't move with the type's.

pub spec fn gravity(state: Health) -> Int {
  match state {
    :no_circuit => 5
    :starved_toe => 4
    :shivering => 3
    :panting => 2
    :frozen_toe => 1
    :well => 0
  }
}
