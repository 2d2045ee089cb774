// The notebook's entries, and the rules for adding one and for picking the best.
import json { Json }
import unicode
import ./results { Results, Watts }
import ./vessels { Vessels }

const most_entries = 20

pub type Name = Text where 1 <= it.char_count() <= 30

pub fn name_from(typed: Str) -> Name? { Name.of(unicode.trim(typed)) }

// Entries are listed by `position`, which is higher than that of any entry that was there before.
pub data Entry { name: Name, vessels: Vessels, position: Int }

Entry is Json

// An entry as the page has it, with the id that it's kept under. It has no results until it's
// tested.
pub data Listed { key id: Text, entry: Entry, results: Results? = none }

// Two tabs can take one position at the same moment, and the ids then give both the same order.
pub fn list(kept: Map<Text, Entry>, tested: Map<Text, Results>) -> List<Listed> {
  kept
    .map((id, entry) => Listed { id, entry, results: tested.get(id) })
    .filter(listed => listed.entry.vessels.fit_the_leg())
    .sorted_by(listed => (listed.entry.position, listed.id[..]))
}

pub type Recording = new(Entry) | known(Listed) | full

// What becomes of these vessels when they're recorded.
pub fn record(all: [Listed], drawn: Vessels) -> Recording {
  if all.first_where(listed => listed.entry.vessels == drawn) is some(same) { return :known(same) }
  if all.size >= most_entries { return :full }

  highest = all.map(listed => listed.entry.position).max() else 0
  :new(Entry { name: Name("Leg {free_number(all)}"), vessels: drawn, position: highest + 1 })
}

fn free_number(all: [Listed]) -> Int {
  var number = 1
  while all.any(listed => listed.entry.name == "Leg {number}") { number += 1 }
  number
}

// The position in the list of the entry that's labelled "Best".
pub fn best(all: [Listed]) -> Int? {
  var leader: (Int, Watts)? = none
  for k, listed in all {
    found = listed.results else continue
    if found.outcomes.any(outcome => outcome.finding != :stays_well) { continue }
    loss = found.at(:ice).leg_loss
    if leader is some((_, least)) and least <= loss { continue }
    leader = (k, loss)
  }

  leader?.0
}
