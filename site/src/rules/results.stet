// What the notebook says of a leg. The figures are kept as they're shown, already rounded.
import json { Json }
import ./place { Place }

pub type Watts = Decimal(2)
pub type Celsius = Decimal(1)

pub table Finding | label: Str {
  stays_well      | "Stays well"
  too_close       | "Too close to call"
  no_circuit      | "No blood"
  starved_toe     | "Unfed toe"
  shivering       | "Shivers"
  panting         | "Pants"
  frozen_toe      | "Frozen toe"
}

// The blood going down and coming up is read at each row from 1 to this one.
pub const last_row = 15

// It's none at a row where no blood passes.
pub type Profile = List<Celsius?> where it.size == last_row

// How a duck with the leg fares in one place.
pub data Outcome {
  finding: Finding,
  leg_loss: Watts,
  body: Celsius,
  coldest_toe: Celsius,
  down: Profile,
  up: Profile,
}

// This goes up whenever the blood is read in a new way, so that browsers test their entries again.
pub const graph_edition = 2

// There's an outcome for each place, in the places' order.
pub data Results { outcomes: List<Outcome>, edition: Int = 1 } where outcomes.size == 5

Results is Json

pub fn Results.at(self, place: Place) -> read Outcome { @outcomes[Int(place)] }
