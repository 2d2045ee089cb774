// What the bird does by itself to hold its temperature. As it warms up, it stops shivering, smooths
// its feathers, opens its bypasses, and only then pants.
import ./heat { degree }
import ./vessels { Opening, fully_open }

const tenth = degree / 10

pub const shivers_below = 407 * tenth
pub const opens_above = 412 * tenth
pub const pants_above = 417 * tenth

// The bypasses open by one notch for each rise of this much.
const notch = 4 * tenth / fully_open

pub type Percent = Int where 0 <= it <= 100

pub data Reflexes {
  shivering: Percent = 0,
  sleekness: Percent = 50,
  opening: Opening = 0,
  panting: Percent = 0,
}

pub fn Reflexes.at(self, temperature: Int) -> Reflexes {
  claim (result.shivering > 0) == (temperature < shivers_below)
  claim (result.panting > 0) == (temperature > pants_above)
  claim if temperature <= opens_above { result.opening == 0 }
  claim if temperature >= opens_above + notch { result.opening > 0 }

  // The bird never works against itself, and never pants while a bypass could open farther.
  claim if result.shivering > 0 { result.opening == 0 and result.sleekness == 0 }
  claim if result.panting > 0 { result.opening == fully_open and result.shivering == 0 }

  // The opening only moves once it's a whole notch out, so that it doesn't flutter between two.
  excess = (temperature - opens_above).clamp(0, fully_open * notch)
  Reflexes {
    shivering: percent(shivers_below - temperature, 5 * tenth),
    sleekness: percent(temperature - shivers_below, opens_above - shivers_below),
    opening: Opening(Int(@opening).clamp(excess / notch, excess.ceil_div(notch))),
    panting: percent(temperature - pants_above, 10 * tenth),
  }
}

fn percent(part: Int, all: Int) -> Percent { Percent((100 * part.clamp(0, all)).ceil_div(all)) }
