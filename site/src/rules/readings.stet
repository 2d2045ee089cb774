// The figures that the page shows.
import ./bird { Bird, Making }
import ./circulation { Circuit, Circulation }
import ./grid { Cell }
import ./health { is_fed }
import ./heat { Heat, Losses }
import ./leg
import ./units { celsius, joule }

// The heat's totals, in whole joules.
pub data Books { made: Int, stored: Int, lost: Int }

// Rounding all three would sometimes leave the sum out by one, so `stored` takes up the rounding.
pub fn Books.of(all: Heat) -> Books {
  claim result.made == result.stored + result.lost
  claim (result.made * joule - all.made).abs() < joule
  claim (result.lost * joule - all.lost.total()).abs() < joule
  claim (result.stored * joule - all.stored()).abs() < joule

  (made, lost) = (all.made.floor_div(joule), all.lost.total().floor_div(joule))
  Books { made, stored: made - lost, lost }
}

// The mean temperatures of the blood that's going down and up past one height, if any is.
pub data Gauge { key y: Int, down: F64?, up: F64? }

const gauge_heights = [4, 8, 12]

// It has both readings where blood gets to its row, and neither anywhere else.
pub spec fn Gauge.reads_just(self, circuits: [Circuit]) -> Bool {
  (@down is not none) == reaches(circuits, @y) and (@up is not none) == reaches(circuits, @y)
}

// The heart is above the leg, so blood that gets to a row has come down to it, and goes back up.
pub spec fn reaches(circuits: [Circuit], row: Int) -> Bool {
  circuits.any(circuit => circuit.path.any(cell => grid.row_of(cell) == row))
}

// A vessel that runs level zigzags between two rows, so a circuit can pass a height many times. It
// counts as going down where it first does, and as coming up where it last does.
pub fn Gauge.at(all: Heat, circuits: [Circuit], y: Int) -> Gauge {
  require y > 0
  claim result.y == y and result.reads_just(circuits)

  var down = List<Stream>(), up = List<Stream>()
  for k, circuit in circuits {
    invariant up.size == down.size and down.is_empty() != reaches(circuits[..k], y)

    first = circuit.path.find_where(cell => grid.row_of(cell) == y) else continue
    last = circuit.path.last_where(cell => grid.row_of(cell) == y) else continue
    down.push(Stream { leaving: circuit.path[first - 1], flow: circuit.flow })
    up.push(Stream { leaving: last, flow: circuit.flow })
  }

  Gauge { y, down: mean_of(down, all), up: mean_of(up, all) }
}

// Blood has the temperature of the cell that it's leaving.
data Stream { leaving: Cell, flow: Int }

fn mean_of(streams: [Stream], all: Heat) -> F64? {
  if streams.is_empty() { return none }
  carried = streams.sum(stream => all.cells[stream.leaving] * stream.flow)
  celsius(carried / streams.sum(stream => stream.flow))
}

pub data Toe { celsius: F64, has_blood: Bool }

pub fn toes(all: Heat, blood: Circulation) -> List<Toe> {
  leg.toes.map(tip => Toe { celsius: celsius(all.cells[tip]), has_blood: is_fed(tip, blood) })
}

// `making` and `losing` are heat in each tick.
pub data Readings {
  body: F64,
  toes: List<Toe>,
  gauges: List<Gauge>,
  books: Books,
  making: Making,
  losing: Losses,
}

pub fn Readings.of(bird: Bird) -> Readings { Readings.with_blood(bird, bird.blood) }

// The toes and the gauges go by this blood, in place of the bird's own.
pub fn Readings.with_blood(bird: Bird, blood: Circulation) -> Readings {
  claim result.books == Books.of(bird.heat)
  claim result.making == bird.making and result.losing == bird.losing
  claim result.toes.map(toe => toe.has_blood) == leg.toes.map(tip => is_fed(tip, blood))
  claim every gauge in result.gauges { gauge.reads_just(blood.circuits) }

  Readings {
    body: celsius(bird.heat.body_temperature()),
    toes: toes(bird.heat, blood),
    gauges: gauge_heights.map(y => Gauge.at(bird.heat, blood.circuits, y)),
    books: Books.of(bird.heat),
    making: bird.making,
    losing: bird.losing,
  }
}
