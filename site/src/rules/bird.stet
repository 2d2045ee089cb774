// The whole bird: its heat, its blood and its reflexes, moved on one tick at a time.
import ./circulation { Circulation }
import ./contacts { Contacts }
import ./heat { Heat, Losses, degree }
import ./leg
import ./place { Place }
import ./reflexes { Reflexes }
import ./units { rate, watt }
import ./vessels { Vessels }

const resting_heat = 47 * watt / 10
const flapping_heat = 5 * watt
const most_shivering = 2 * watt
const most_panting = 12 * watt

// These are per second, as in contacts.stet.
const through_fluffed_feathers = 1.3
const through_sleek_feathers = 5.6

const body_contact = rate(contacts.through_flesh)
const top_row = leg.cells.filter(leg.touches_body)

pub data Making { resting: Int = resting_heat, shivering: Int = 0, flapping: Int = 0 }

pub fn Making.total(self) -> Int { @resting + @shivering + @flapping }

// `making` and `losing` are the heat that was made and lost in the last tick.
pub type Bird {
  pub readonly heat: Heat,
  pub readonly blood: Circulation,
  pub readonly place: Place,
  pub readonly contacts: Contacts,
  pub readonly reflexes: Reflexes = Reflexes {},
  pub readonly making: Making = Making {},
  pub readonly losing: Losses = Losses {},
}
  // The blood is never left flowing through a bypass that has shut.
  claim @blood.opening == @reflexes.opening
  // What's worked out ahead of time is never out of date.
  claim identical(@blood, Circulation(@blood.vessels, @reflexes.opening))
  claim @contacts == Contacts(@blood, @place)
  // Only the passing of time changes the heat, so nothing can start the books afresh.
  claim every method except [tick, run_for] { identical(@heat, old @heat) }
  claim every method except [move_to] { @place == old @place }
  claim every method except [set_vessels] { identical(@blood.vessels, old @blood.vessels) }

pub fn Bird.new(drawn: Vessels, place: Place) -> Bird {
  claim identical(result.blood.vessels, drawn) and result.place == place

  blood = Circulation(drawn, 0)
  Bird { heat: Heat(12 * degree), contacts: Contacts(blood, place), blood, place }
}

// The blood takes its new course at once. The heat stays in the cells where it was.
pub fn Bird.set_vessels(edit self, drawn: Vessels) {
  claim identical(@blood.vessels, drawn) and identical(@heat, old @heat)

  @blood = Circulation(drawn, @reflexes.opening)
  @contacts = Contacts(@blood, @place)
}

pub fn Bird.move_to(edit self, place: Place) {
  claim @place == place

  @place = place
  @contacts = Contacts(@blood, place)
}

pub fn Bird.tick(edit self) {
  claim identical(@blood.vessels, old @blood.vessels)
  claim @reflexes == (old @reflexes).at(old @heat.body_temperature())

  // The rates that the page shows are what went into the books.
  claim @heat.made == old @heat.made + @making.resting + @making.shivering + @making.flapping
  claim @heat.lost.leg == old @heat.lost.leg + @losing.leg
  claim @heat.lost.feathers == old @heat.lost.feathers + @losing.feathers
  claim @heat.lost.breath == old @heat.lost.breath + @losing.breath

  // The bird makes 4.7 watts, up to 2 more by shivering and 5 by flapping, and pants away up to 12.
  claim 10 * @making.resting == 47 * watt
  claim 100 * @making.shivering == 2 * watt * @reflexes.shivering
  claim @making.flapping == if @place == :bath { 5 * watt } else { 0 }
  claim 100 * @losing.breath == 12 * watt * @reflexes.panting

  @react()
  before = copy @heat.lost
  @making = Making {
    shivering: most_shivering * @reflexes.shivering / 100,
    flapping: if @place.is_flapping() { flapping_heat } else { 0 },
  }

  @heat.make(Size(@making.total()))
  @heat.pump(@blood)
  conduct(edit @heat, @contacts)
  cool_body(edit @heat, @reflexes, @place)
  @losing = @heat.lost.since(before)
}

fn Bird.react(edit self) {
  @reflexes = @reflexes.at(@heat.body_temperature())
  if @reflexes.opening != @blood.opening {
    @blood = Circulation(copy @blood.vessels, @reflexes.opening)
    @contacts = Contacts(@blood, @place)
  }
}

fn conduct(edit all: Heat, touching: Contacts) {
  for cell in top_row { all.conduct_from_body(cell, body_contact) }
  for wall in touching.walls { all.conduct(wall.border, wall.rate) }
  for skin in touching.exposures { all.lose_from_cell(skin.cell, skin.outside, skin.rate) }
}

fn cool_body(edit all: Heat, doing: Reflexes, place: Place) {
  extra = (through_sleek_feathers - through_fluffed_feathers) * F64(doing.sleekness) / 100.0
  all.lose_through_feathers(place.air * degree, rate(through_fluffed_feathers + extra))
  all.pant(most_panting * doing.panting / 100)
}

pub fn Bird.run_for(edit self, seconds: Int) {
  for _ in 0..seconds * units.ticks_per_second { @tick() }
}
