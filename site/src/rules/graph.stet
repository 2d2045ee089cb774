// What the notebook's graph compares, and the scale that it's drawn to.
import ./entries { Listed }
import ./place { Place }
import ./results { Celsius, Profile }

// The ids that are picked for comparing, oldest first, after a press on one's box.
pub fn toggle(picked: [Text], id: Str) -> List<Text> {
  claim result.has(id) != picked.has(id)
  claim if picked.size <= 2 { result.size <= 2 }
  claim if picked.size == 2 and not picked.has(id) { result == [picked[1], id] }

  if picked.has(id) { return picked.filter(other => other != id) }
  if picked.last() is some(newest) { [newest, id] } else { [id] }
}

pub table Direction | label: Str {
  down              | "going down"
  up                | "coming up"
}

// `is_second` says which of the two entries it's from.
pub data Line { label: Text, direction: Direction, is_second: Bool, readings: Profile }

// An entry that's still being tested has no lines yet.
pub fn lines(compared: [Listed], place: Place) -> List<Line> {
  var found = List<Line>()
  for k, listed in compared {
    if listed.needs_test() { continue }
    outcome = (listed.results else continue).at(place)
    for direction in Direction.all {
      found.push(Line {
        label: "{listed.entry.name}, {direction.label}",
        direction,
        is_second: k > 0,
        readings: if direction == :down { outcome.down } else { outcome.up },
      })
    }
  }

  found
}

// The axis for temperature, in whole degrees. It has a graduation at every `step`.
pub data Scale { low: Int, high: Int, step: Int }

// With no readings to fit, it has the range that blood usually does.
pub fn Scale.to_fit(all: [Line]) -> Scale {
  tenths = all.flat_map(line => line.readings.filter_map(reading => reading?.units))
  (least, most) = (tenths.min() else 0, tenths.max() else 400)
  step = [1, 2, 5].first_where(size => most - least <= 50 * size)
    else (10 * (most - least).ceil_div(500))
  low = step * least.floor_div(10 * step)
  Scale { low, high: max(step * most.ceil_div(10 * step), low + step), step }
}

pub fn Scale.graduations(self) -> List<Int> {
  List.filled_by((@high - @low) / @step + 1, k => @low + k * @step)
}

// How far up the axis a temperature is, from 0 to 1.
pub fn Scale.share(self, reading: Celsius) -> F64 {
  F64(reading.units - 10 * @low) / F64(10 * (@high - @low))
}
