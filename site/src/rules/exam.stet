// The notebook's test of a leg in one place. It's the forecast that a check mark goes by, for a
// fresh bird, with a tally of its last stretch.
import ./bird { Bird }
import ./forecast { Forecast }
import ./health { Health }
import ./heat { degree }
import ./leg
import ./place { Place }
import ./readings { Gauge }
import ./results { Celsius, Finding, Outcome, Watts, last_row }
import ./units { ticks_per_second, watt }
import ./vessels { Vessels }

pub fn outcome(drawn: Vessels, place: Place) -> Outcome { Exam.run(drawn, place).outcome() }

// `leg_loss` and `body` are totals over the ticks.
data Tally { ticks: Int, leg_loss: Int, body: Int, coldest_toe: Int, worst: Health }

fn Tally.of(bird: Bird, state: Health) -> Tally {
  Tally {
    ticks: 1,
    leg_loss: bird.losing.leg,
    body: bird.heat.body_temperature(),
    coldest_toe: coldest_toe(bird),
    worst: state,
  }
}

fn Tally.add(edit self, bird: Bird, state: Health) {
  @ticks += 1
  @leg_loss += bird.losing.leg
  @body += bird.heat.body_temperature()
  @coldest_toe = min(@coldest_toe, coldest_toe(bird))
  if Int(state) < Int(@worst) { @worst = state }
}

fn coldest_toe(bird: Bird) -> Int {
  leg.toes.map(tip => bird.heat.cells[tip]).min() else panic("a duck has toes")
}

type Exam { forecast: Forecast, stretch: Tally }

fn Exam.run(drawn: Vessels, place: Place) -> Exam {
  var exam = Exam(Bird(drawn.in_order(), place))
  while exam.forecast.verdict is none { exam.step() }
  exam
}

fn Exam.new(bird: Bird) -> Exam {
  Exam { forecast: Forecast(bird), stretch: Tally.of(bird, health.of(bird)) }
}

fn Exam.step(edit self) {
  proved require @forecast.verdict is none

  @forecast.look_further()
  if @forecast.has_begun_stretch() {
    @stretch = Tally.of(@forecast.twin, @forecast.twin_health())
  } else {
    @stretch.add(@forecast.twin, @forecast.twin_health())
  }
}

fn Exam.outcome(self) -> Outcome {
  gauges = List.filled_by(last_row, k => Gauge.at(@forecast.twin, k + 1))
  Outcome {
    finding: finding(@stretch.worst, @forecast.verdict == :too_close),
    leg_loss: Watts.units(nearest(100 * @stretch.leg_loss, @stretch.ticks * watt)),
    body: Celsius.units(nearest(10 * @stretch.body, @stretch.ticks * degree)),
    coldest_toe: Celsius.units(nearest(10 * @stretch.coldest_toe, degree)),
    down: gauges.map(gauge => to_a_tenth(gauge.down)),
    up: gauges.map(gauge => to_a_tenth(gauge.up)),
  }
}

table finding(worst: Health, is_close: Bool) -> Finding {
  :no_circuit  | _     => :no_circuit
  :starved_toe | _     => :starved_toe
  :shivering   | _     => :shivering
  :panting     | _     => :panting
  :frozen_toe  | _     => :frozen_toe
  :well        | true  => :too_close
  :well        | false => :stays_well
}

// The whole number that's nearest to a fraction.
fn nearest(above: Int, below: Int) -> Int {
  require below > 0

  (2 * above + below).floor_div(2 * below)
}

fn to_a_tenth(reading: F64?) -> Celsius? {
  Celsius.from_float(try reading, :half_up) else panic("a temperature is finite")
}
