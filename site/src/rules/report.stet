// The notebook as a CSV file.
import csv
import ./entries { Listed, Name }
import ./place { Place }

// `Writer.for_people` would put quotes round every cell of a row that has a negative figure.
pub fn text(all: [Listed]) -> Text {
  var file = csv.Writer.for_programs(',')
  file.write_row(["leg", "place", "verdict", "leg_watts", "body_c", "coldest_toe_c"])
  for listed in all {
    found = listed.results else continue
    for place in Place.all {
      outcome = found.at(place)
      file.write_row([
        as_words(listed.entry.name),
        place.title,
        outcome.finding.label,
        outcome.leg_loss.text(),
        outcome.body.text(),
        outcome.coldest_toe.text(),
      ])
    }
  }

  file.take_text()
}

// Students open the file in a spreadsheet, which mustn't take a name for a formula.
fn as_words(name: Name) -> Text {
  if name[0] is '=' | '+' | '-' | '@' { "'{name}" } else { name }
}
