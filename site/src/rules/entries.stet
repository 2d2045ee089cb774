// The notebook's entries, and the rules for adding one and for picking the best.
import json { Json }
import unicode
import ./place { Place }
import ./results { Results, Watts }
import ./vessels { Vessels }

const most_entries = 20

pub type Name = Text where 1 <= it.char_count() <= 30

pub fn name_from(typed: Str) -> Name? { Name.of(unicode.trim(typed)) }

// Entries are listed by `position`, which is higher than that of any entry that was there before.
pub data Entry { name: Name, vessels: Vessels, position: Int }

Entry is Json

// An entry as the page has it, with the id that it's kept under. It has no results until it's
// tested.
pub data Listed { key id: Text, entry: Entry, results: Results? = none }

// Results from an earlier edition still have the right verdicts and figures, but not the graph.
pub fn Listed.needs_test(self) -> Bool { (@results?.edition else 0) < results.graph_edition }

// Two tabs can take one position at the same moment, and the ids then give both the same order.
pub fn list(kept: Map<Text, Entry>, tested: Map<Text, Results>) -> List<Listed> {
  // Every entry that fits the leg is listed as it's kept, with its own results, and nothing else
  // is.
  claim every id, entry in kept {
    result.has(Listed { id, entry, results: tested.get(id) }) == entry.vessels.fit_the_leg()
  }

  claim every listed in result { kept.get(listed.id) == listed.entry }
  claim every k in 1..result.size { result[k - 1].entry.position <= result[k].entry.position }

  kept
    .map((id, entry) => Listed { id, entry, results: tested.get(id) })
    .filter(listed => listed.entry.vessels.fit_the_leg())
    .sorted_by(listed => (listed.entry.position, listed.id[..]))
}

pub type Recording = new(Entry) | known(Listed) | full

// What becomes of these vessels when they're recorded.
pub fn record(all: [Listed], drawn: Vessels) -> Recording {
  spec is_known = any listed in all { listed.entry.vessels == drawn }
  claim match result {
    :known(same) => all.has(same) and same.entry.vessels == drawn
    :full => not is_known and all.size >= 20
    :new(entry) => not is_known and all.size < 20 and entry.vessels == drawn
  }

  // A new entry comes last, and can't be mistaken for another.
  claim if result is :new(entry) {
    entry.name == "Leg {free_number(all)}" and every listed in all {
      listed.entry.position < entry.position and listed.entry.name != entry.name
    }
  }

  if all.first_where(listed => listed.entry.vessels == drawn) is some(same) { return :known(same) }
  if all.size >= most_entries { return :full }

  highest = all.map(listed => listed.entry.position).max() else 0
  :new(Entry { name: Name("Leg {free_number(all)}"), vessels: drawn, position: highest + 1 })
}

fn free_number(all: [Listed]) -> Int {
  claim result >= 1 and every listed in all { listed.entry.name != "Leg {result}" }
  claim every lower in 1..result {
    any listed in all { listed.entry.name == "Leg {lower}" }
  }

  var number = 1
  while all.any(listed => listed.entry.name == "Leg {number}") { number += 1 }
  number
}

// The position in the list of the entry that's labelled "Best".
pub fn best(all: [Listed]) -> Int? {
  claim (result is none) == every listed in all { loss_if_always_well(listed) is none }
  claim if result is some(at) {
    0 <= at < all.size and loss_if_always_well(all[at]) is some(least) and every k, other in all {
      if loss_if_always_well(other) is some(loss) { least < loss or (least == loss and at <= k) }
    }
  }

  var leader: (Int, Watts)? = none
  for k, listed in all {
    found = listed.results else continue
    if found.outcomes.any(outcome => outcome.finding != :stays_well) { continue }
    loss = found.at(:ice).leg_loss
    if leader is some((_, least)) and least <= loss { continue }
    leader = (k, loss)
  }

  leader?.0
}

// What the leg loses on the ice, if it's been tested and stays well in every place.
spec fn loss_if_always_well(listed: Listed) -> Watts? {
  found = try listed.results
  if every place: Place { found.at(place).finding == :stays_well } {
    found.at(:ice).leg_loss
  } else {
    none
  }
}
