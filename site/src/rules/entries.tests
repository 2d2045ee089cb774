import ./designs { Design }
import ./grid
import ./place
import ./samples { one_piece }

fn named(names: [Text]) -> List<Listed> {
  List.filled_by(names.size, k => Listed {
    id: "{k}",
    entry: Entry { name: Name(names[k]), vessels: one_piece(k), position: 2 * k },
  })
}

fn next_name(names: [Text]) -> Text {
  :new(entry) = record(named(names), Vessels {}) else panic("nothing was added")
  entry.name
}

test "a name is trimmed, and then has 1 to 30 characters" {
  expect name_from(" \u{a0}My  leg\t") == "My  leg"
  for blank in ["", "   ", "\u{3000}"] { expect name_from(blank) is none }
  for letter in ["a", "é", "🦆"] {
    expect name_from(" {letter.repeat(30)} ") == letter.repeat(30)
    expect name_from(letter.repeat(31)) is none
  }
}

test "a new entry takes the lowest number that no name has" {
  expect next_name([]) == "Leg 1"
  expect next_name(["Leg 2", "Leg 1"]) == "Leg 3"
  expect next_name(["Leg 1", "Leg 3", "Leg 20"]) == "Leg 2"
  expect next_name(["Mine", "Leg 01", "Leg 11"]) == "Leg 1"
}

test "the twenty-first leg is refused, but one of the twenty is still pointed to" {
  all = named(List.filled_by(20, k => "Leg {k + 1}"))
  expect record(all[..19], Vessels {}) is :new(Entry { name: "Leg 20", position: 37, .. })
  expect record(all, Vessels {}) == :full
  expect record(all, one_piece(7)) == :known(all[7])
}

test "vessels are the same in any order, but not with a piece of another kind" {
  drawn = Design.two_pairs.vessels()
  all = [Listed { id: "a", entry: Entry { name: "Mine", vessels: drawn, position: 1 } }]
  expect record(all, drawn.in_order()) == :known(all[0])

  var other = copy drawn
  other.pieces[drawn.pieces.keys()[9]] = :bypass
  expect record(all, other) is :new(_)
}

test "entries are listed by position and then by id, without any that doesn't fit the leg" {
  outside = Vessels { pieces: Map.of([grid.Border { first: 26, second: 27 }], it => (it, :vessel)) }
  kept = Map.of(
    [("a", 10, Vessels {}), ("d", 9, Vessels {}), ("b", 1, outside), ("c", 9, Vessels {})],
    ((id, position, vessels)) => (Text(id), Entry { name: "Mine", vessels, position }),
  )

  expect list(kept, Map()).map(listed => listed.id) == ["c", "d", "a"]
}

// The leg loses less on the sand the more that it loses on the ice.
fn tested(on_ice: Watts, in_the_bath: results.Finding = :stays_well) -> Listed {
  outcomes = place.Place.all.map(here => results.Outcome {
    finding: if here == :bath { in_the_bath } else { :stays_well },
    leg_loss: if here == :ice { on_ice } else { 9.0 - on_ice },
    body: 41.0,
    coldest_toe: 2.0,
    down: List.filled(15, none),
    up: List.filled(15, none),
  })

  Listed { ..named(["Mine"])[0], results: Results { outcomes } }
}

test "the best stays well everywhere and loses least on the ice, and a tie goes to the earliest" {
  untested = named(["Mine"])[0]
  expect best([]) is none and best([untested, tested(1.0, :too_close)]) is none
  expect best([untested, tested(1.0, :panting), tested(3.0)]) == 2
  expect best([tested(2.72), tested(2.71), tested(3.0), tested(2.71)]) == 1
}
