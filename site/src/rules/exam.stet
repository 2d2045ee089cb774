// The notebook's test of a leg in one place. It's the forecast that a check mark goes by, for a
// fresh bird, with a tally of its last stretch.
import ./bird { Bird }
import ./forecast { Forecast }
import ./health { Health, gravity }
import ./heat { degree }
import ./leg
import ./place { Place }
import ./readings { Gauge }
import ./results { Celsius, Finding, Outcome, Watts, last_row }
import ./units { ticks_per_second, watt }
import ./vessels { Vessels }

pub fn outcome(drawn: Vessels, place: Place) -> Outcome {
  Exam.run(Bird(drawn.in_order(), place)).outcome()
}

// Vessels are equal whatever order they were drawn in.
pub proof fn depends_on_the_vessels_alone(first: Vessels, second: Vessels, place: Place) {
  require first == second
  claim if outcome(first, place) returns found { outcome(second, place) == found }

  vessels.have_one_order(first, second)
}

type Exam { forecast: Forecast, stretch: Tally }
  // The tally has each tick of the last stretch, and no other.
  claim identical(@stretch.birds, @forecast.last_stretch())

fn Exam.run(bird: Bird) -> Exam {
  claim identical(result.forecast.lived[0], bird)
  claim result.forecast.verdict is not none

  forecast = Forecast(bird)
  var exam = Exam { stretch: Tally.of(bird, forecast.is_fed), forecast }
  while exam.forecast.verdict is none { exam.step() }
  exam
}

fn Exam.step(edit self) {
  proved require @forecast.verdict is none

  @forecast.look_further()
  if @forecast.has_begun_stretch() {
    @stretch = Tally.of(@forecast.twin, @forecast.is_fed)
  } else {
    @stretch.add(@forecast.twin, @forecast.is_fed)
  }
}

fn Exam.outcome(self) -> Outcome {
  proved require @forecast.verdict is not none
  spec birds = @stretch.birds

  // It says "Stays well" and "Too close to call" just when a check mark's forecast would.
  claim (result.finding == :stays_well) == (@forecast.verdict == :stays_well)
  claim (result.finding == :too_close) == (@forecast.verdict == :too_close)
  claim state_named(result.finding) == @stretch.worst

  // Each figure is within half of its last place of the true one.
  claim is_nearest(result.leg_loss.units, 100 * birds.sum(leg_loss_of), birds.size * watt)
  claim is_nearest(result.body.units, 10 * birds.sum(body_of), birds.size * degree)
  claim is_nearest(result.coldest_toe.units, 10 * @stretch.coldest_toe, degree)

  twin = @forecast.twin
  gauges = List.filled_by(last_row, k => Gauge.at(twin.heat, twin.blood.circuits, k + 1))
  Outcome {
    finding: finding(@stretch.worst, @forecast.verdict == :too_close),
    leg_loss: Watts.units(nearest(100 * @stretch.leg_loss, @stretch.ticks * watt)),
    body: Celsius.units(nearest(10 * @stretch.body, @stretch.ticks * degree)),
    coldest_toe: Celsius.units(nearest(10 * @stretch.coldest_toe, degree)),
    down: gauges.map(gauge => to_a_tenth(gauge.down)),
    up: gauges.map(gauge => to_a_tenth(gauge.up)),
  }
}

table finding(worst: Health, is_close: Bool) -> Finding {
  :no_circuit  | _     => :no_circuit
  :starved_toe | _     => :starved_toe
  :shivering   | _     => :shivering
  :panting     | _     => :panting
  :frozen_toe  | _     => :frozen_toe
  :well        | true  => :too_close
  :well        | false => :stays_well
}

// The whole number that's nearest to a fraction.
fn nearest(above: Int, below: Int) -> Int {
  require below > 0
  claim is_nearest(result, above, below)

  (2 * above + below).floor_div(2 * below)
}

fn to_a_tenth(reading: F64?) -> Celsius? {
  Celsius.from_float(try reading, :half_up) else panic("a temperature is finite")
}

// ## The tally of a stretch

// `leg_loss` and `body` are totals. `birds` has the bird at each tick, and is only kept in the
// proofs.
type Tally {
  birds: ProofOnly<List<Bird>>,
  ticks: Int,
  leg_loss: Int,
  body: Int,
  coldest_toe: Int,
  worst: Health,
}
  claim @ticks == @birds.size
  claim @leg_loss == @birds.sum(leg_loss_of) and @body == @birds.sum(body_of)
  claim every then in @birds { @coldest_toe <= coldest_toe(then) }
  claim any then in @birds { @coldest_toe == coldest_toe(then) }
  claim (@worst == :well) == every then in @birds { health.of(then) == :well }
  claim every then in @birds {
    if health.of(then) returns state { gravity(@worst) >= gravity(state) }
  }
  claim any then in @birds {
    if health.of(then) returns state { @worst == state }
  }

fn Tally.of(bird: Bird, is_fed: Bool) -> Tally {
  proved require is_fed == health.feeds_every_toe(bird.blood)
  claim identical(result.birds, [bird])

  Tally {
    birds: proof_only([bird]),
    ticks: 1,
    leg_loss: bird.losing.leg,
    body: bird.heat.body_temperature(),
    coldest_toe: coldest_toe(bird),
    worst: health.given_feeding(bird, is_fed),
  }
}

fn Tally.add(edit self, bird: Bird, is_fed: Bool) {
  proved require is_fed == health.feeds_every_toe(bird.blood)
  claim identical(@birds, old @birds + [bird])

  @birds = proof_only(@birds + [bird])
  @ticks += 1
  @leg_loss += bird.losing.leg
  @body += bird.heat.body_temperature()
  @coldest_toe = min(@coldest_toe, coldest_toe(bird))
  @worst = health.worse(@worst, health.given_feeding(bird, is_fed))
}

fn coldest_toe(bird: Bird) -> Int {
  claim every tip in leg.toes { result <= bird.heat.cells[tip] }
  claim any tip in leg.toes { result == bird.heat.cells[tip] }

  leg.toes.map(tip => bird.heat.cells[tip]).min() else panic("a duck has toes")
}

// ## The words of the claims

spec fn leg_loss_of(bird: Bird) -> Int { bird.losing.leg }

spec fn body_of(bird: Bird) -> Int { bird.heat.body_temperature() }

spec fn is_nearest(whole: Int, above: Int, below: Int) -> Bool {
  2 * (whole * below - above).abs() <= below
}

spec fn state_named(found: Finding) -> Health {
  match found {
    :stays_well | :too_close => :well
    :no_circuit => :no_circuit
    :starved_toe => :starved_toe
    :shivering => :shivering
    :panting => :panting
    :frozen_toe => :frozen_toe
  }
}
