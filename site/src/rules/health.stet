// How the bird is doing at this moment.
import ./bird { Bird }
import ./circulation { Circulation }
import ./leg
import ./readings

// The worst comes first.
pub type Health = no_circuit | starved_toe | shivering | panting | frozen_toe | well

// The worst of what's wrong with the bird.
pub fn of(bird: Bird) -> Health {
  claim (result == :well) == (feeds_every_toe(bird.blood) and warmth(bird) == :well)
  claim (result == :no_circuit) == bird.blood.circuits.is_empty()
  claim if feeds_every_toe(bird.blood) {
    result == warmth(bird)
  } else {
    result is :no_circuit | :starved_toe
  }

  if bird.blood.circuits.is_empty() { return :no_circuit }
  if feeds_every_toe(bird.blood) { warmth(bird) } else { :starved_toe }
}

// The same, for a caller that already knows whether the toes are fed, which is slow to find out.
pub fn given_feeding(bird: Bird, is_fed: Bool) -> Health {
  proved require is_fed == feeds_every_toe(bird.blood)
  claim result == of(bird)

  if is_fed { return warmth(bird) }
  if bird.blood.circuits.is_empty() { :no_circuit } else { :starved_toe }
}

pub fn feeds_every_toe(blood: Circulation) -> Bool {
  claim result == every tip in leg.toes { readings.is_fed(tip, blood) }

  not blood.circuits.is_empty() and leg.toes.all(tip => readings.is_fed(tip, blood))
}

// How the bird is, leaving out where the blood goes. This is quick enough to ask at every tick.
pub fn warmth(bird: Bird) -> Health {
  claim (result == :well)
    == (bird.reflexes.shivering == 0
      and bird.reflexes.panting == 0
      and every tip in leg.toes { bird.heat.cells[tip] >= 0 })
  claim (result == :shivering) == (bird.reflexes.shivering > 0)
  claim (result == :panting) == (bird.reflexes.panting > 0)
  claim result is :shivering | :panting | :frozen_toe | :well

  if bird.reflexes.shivering > 0 { return :shivering }
  if bird.reflexes.panting > 0 { return :panting }
  if leg.toes.any(tip => bird.heat.cells[tip] < 0) { :frozen_toe } else { :well }
}
