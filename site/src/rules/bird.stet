// The whole bird: its heat, its blood and its reflexes, moved on one tick at a time.
import ./circulation { Circulation }
import ./contacts { Contacts }
import ./heat { Heat, Losses, Range, degree }
import ./leg
import ./place { Place }
import ./reflexes { Reflexes }
import ./units { rate, watt }
import ./vessels { Vessels }

const resting_heat = 47 * watt / 10
const flapping_heat = 5 * watt
const most_shivering = 2 * watt
const most_panting = 12 * watt

// These are per second, as in contacts.stet.
const through_fluffed_feathers = 1.3
const through_sleek_feathers = 5.6

const body_contact = rate(contacts.through_flesh)
const top_row = leg.cells.filter(leg.touches_body)

pub data Making { resting: Int = resting_heat, shivering: Int = 0, flapping: Int = 0 }

pub fn Making.total(self) -> Int { @resting + @shivering + @flapping }

// `making` and `losing` are the heat that was made and lost in the last tick.
pub type Bird {
  pub readonly heat: Heat,
  pub readonly blood: Circulation,
  pub readonly place: Place,
  pub readonly contacts: Contacts,
  pub readonly reflexes: Reflexes = Reflexes {},
  pub readonly making: Making = Making {},
  pub readonly losing: Losses = Losses {},
}
  // The blood is never left flowing through a bypass that has shut.
  claim @blood.opening == @reflexes.opening
  // It never shivers with a bypass open, or pants while one could open farther.
  claim if @reflexes.shivering > 0 { @blood.opening == 0 }
  claim if @reflexes.panting > 0 { @blood.opening == vessels.fully_open }
  // What's worked out ahead of time is never out of date.
  claim identical(@blood, Circulation(@blood.vessels, @reflexes.opening))
  claim @contacts == Contacts(@blood, @place)
  claim @contacts.are_in(@place)
  // Only the passing of time changes the heat, so nothing can start the books afresh.
  claim every method except [tick, run_for] { identical(@heat, old @heat) }
  claim every method except [tick, run_for] { @making == old @making and @losing == old @losing }
  claim every method except [tick, run_for, react] { @reflexes == old @reflexes }
  claim every method except [move_to] { @place == old @place }
  claim every method except [set_vessels] { identical(@blood.vessels, old @blood.vessels) }

pub fn Bird.new(drawn: Vessels, place: Place) -> Bird {
  claim identical(result.blood.vessels, drawn) and result.place == place

  blood = Circulation(drawn, 0)
  Bird { heat: Heat(12 * degree), contacts: Contacts(blood, place), blood, place }
}

// The blood takes its new course at once. The heat stays in the cells where it was.
pub fn Bird.set_vessels(edit self, drawn: Vessels) {
  claim identical(@blood.vessels, drawn) and identical(@heat, old @heat)

  @blood = Circulation(drawn, @reflexes.opening)
  @contacts = Contacts(@blood, @place)
}

pub fn Bird.move_to(edit self, place: Place) {
  claim @place == place

  @place = place
  @contacts = Contacts(@blood, place)
}

pub fn Bird.tick(edit self) {
  claim identical(@blood.vessels, old @blood.vessels)
  claim @reflexes == (old @reflexes).at(old @heat.body_temperature())

  // These limits are spelled out as the README gives them, so they don't move with the constants.
  claim if 100 * old @heat.body_temperature() <= 4120 * degree { @blood.opening == 0 }
  claim if 100 * old @heat.body_temperature() >= 4125 * degree { @blood.opening > 0 }

  // The rates that the page shows are what went into the books.
  claim @heat.made == old @heat.made + @making.resting + @making.shivering + @making.flapping
  claim @heat.lost.leg == old @heat.lost.leg + @losing.leg
  claim @heat.lost.feathers == old @heat.lost.feathers + @losing.feathers
  claim @heat.lost.breath == old @heat.lost.breath + @losing.breath

  // The bird makes 4.7 watts, up to 2 more by shivering and 5 by flapping, and pants away up to 12.
  claim 10 * @making.resting == 47 * watt
  claim 100 * @making.shivering == 2 * watt * @reflexes.shivering
  claim @making.flapping == if @place == :bath { 5 * watt } else { 0 }
  claim 100 * @losing.breath == 12 * watt * @reflexes.panting

  // The blood goes round once, and heat crosses every surface once.
  claim Heat.pump.calls.size == 1
  claim every Heat.pump(_, blood) returned _ { identical(blood, @blood) }
  claim has_crossed_once(@contacts)
  claim Heat.lose_through_feathers.calls.size == 1
  claim Heat.lose_through_feathers(_, @place.air * degree) called

  // No cell ends up hotter or colder than all that could have reached it.
  claim every range: Range {
    if (old @heat.warmth()).heated(@making.total()).is_within(range)
        and range.has(@place.ground * degree)
        and range.has(@place.fluid * degree) {
      every cell in @heat.cells { range.has(cell) }
    }
  }

  @react()
  before = copy @heat.lost
  @making = Making {
    shivering: most_shivering * @reflexes.shivering / 100,
    flapping: if @place.is_flapping() { flapping_heat } else { 0 },
  }

  @heat.make(Size(@making.total()))
  @heat.pump(@blood)
  conduct(edit @heat, @contacts)
  cool_body(edit @heat, @reflexes, @place)
  @losing = @heat.lost.since(before)
}

// The bird as it will be after its next tick. This is for claims, which can't call `tick` itself.
pub fn Bird.ticked(self) -> Bird {
  var next = copy self
  next.tick()
  next
}

fn Bird.react(edit self) {
  claim @reflexes == (old @reflexes).at(@heat.body_temperature())

  @reflexes = @reflexes.at(@heat.body_temperature())
  if @reflexes.opening != @blood.opening {
    @blood = Circulation(copy @blood.vessels, @reflexes.opening)
    @contacts = Contacts(@blood, @place)
  }
}

fn conduct(edit all: Heat, touching: Contacts) {
  claim has_crossed_once(touching)
  claim keeps_range(old all, all, touching)

  for cell in top_row { all.conduct_from_body(cell, body_contact) }
  for wall in touching.walls { all.conduct(wall.border, wall.rate) }
  for skin in touching.exposures { all.lose_from_cell(skin.cell, skin.outside, skin.rate) }
}

spec fn has_crossed_once(touching: Contacts) -> Bool {
  Heat.conduct_from_body.calls.size == top_row.size
    and (every top in top_row { Heat.conduct_from_body(_, top, body_contact) called })
    and Heat.conduct.calls.size == touching.walls.size
    and (every wall in touching.walls { Heat.conduct(_, wall.border, wall.rate) called })
    and Heat.lose_from_cell.calls.size == touching.exposures.size
    and every skin in touching.exposures {
      Heat.lose_from_cell(_, skin.cell, skin.outside, skin.rate) called
    }
}

spec fn keeps_range(before: Heat, now: Heat, touching: Contacts) -> Bool {
  every range: Range {
    if before.warmth().is_within(range)
        and touching.exposures.all(skin => range.has(skin.outside)) {
      now.warmth().is_within(range)
    }
  }
}

fn cool_body(edit all: Heat, doing: Reflexes, place: Place) {
  claim all.cells == old all.cells

  extra = (through_sleek_feathers - through_fluffed_feathers) * F64(doing.sleekness) / 100.0
  all.lose_through_feathers(place.air * degree, rate(through_fluffed_feathers + extra))
  all.pant(most_panting * doing.panting / 100)
}

pub fn Bird.run_for(edit self, seconds: Int) {
  for _ in 0..seconds * units.ticks_per_second { @tick() }
}
