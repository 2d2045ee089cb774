// What will become of the bird if it's left where it is. A bird can look steady for minutes and
// then tip over, when a bypass opens one notch more. So a copy of it is run ahead, to find out.
import ./bird { Bird }
import ./health
import ./heat { Heat, degree }
import ./leg
import ./reflexes { pants_above, shivers_below }
import ./units { ticks_per_second }
import ./vessels { Opening }

pub type Verdict = stays_well | too_close | ends_unwell

// A bird that ends up nearer than this to shivering, panting or a frozen toe is too close to call.
const body_margin = 2 * degree / 100
const toe_margin = 2 * degree / 10

// The copy takes this many ticks for each of the bird's, so that no frame has much more to do.
const pace = 12

// The copy stops here if it hasn't settled, which is 85 seconds after the bird arrived.
const horizon = 85 * pace * ticks_per_second

// The copy has settled once it's this close to how it was a good while ago. That needn't mean that
// it's still, since a bypass may widen and narrow by turns for ever.
const body_tolerance = degree / 10_000
const cell_tolerance = degree / 100
const first_snapshot = 20 * ticks_per_second

data Snapshot { tick: Int, heat: Heat, opening: Opening }

// Times are in ticks since the forecast began. The bird is at `now`, and its copy at `reached`.
pub type Forecast {
  pub readonly verdict: Verdict? = none,
  twin: Bird,
  is_fed: Bool,
  now: Int = 0,
  reached: Int = 0,
  last_unwell: Int = -1,
  last_close: Int = -1,
  snapshot: Snapshot? = none,
}
  claim @is_fed == health.feeds_every_toe(@twin.blood)

pub fn Forecast.new(bird: Bird) -> Forecast {
  var forecast = Forecast { twin: bird, is_fed: health.feeds_every_toe(bird.blood) }
  forecast.examine()
  forecast
}

// Whether the bird is unwell, or is known to be going to be.
pub fn Forecast.sees_trouble(self) -> Bool { @last_unwell >= @now }

// Call this after each of the bird's later ticks.
pub fn Forecast.advance(edit self) {
  @now += 1
  for _ in 0..pace {
    if @verdict is not none { return }
    @tick_twin()
    @examine()
    @judge()
  }
}

fn Forecast.tick_twin(edit self) {
  opening = @twin.blood.opening
  @twin.tick()
  @reached += 1
  if @twin.blood.opening != opening { @is_fed = health.feeds_every_toe(@twin.blood) }
}

fn Forecast.examine(edit self) {
  claim @last_unwell == if health.of(@twin) == :well { old @last_unwell } else { @reached }

  if not @is_fed or health.warmth(@twin) != :well { @last_unwell = @reached }
  if is_close_to_a_limit(@twin.heat) { @last_close = @reached }
}

fn is_close_to_a_limit(all: Heat) -> Bool {
  not (shivers_below + body_margin <= all.body_temperature() <= pants_above - body_margin)
    or leg.toes.any(tip => all.cells[tip] < toe_margin)
}

// The time since the snapshot is what will repeat, so the verdict goes by the worst of it. The
// snapshots get farther apart, so that even a slow cycle comes to fit between two.
fn Forecast.judge(edit self) {
  since = @snapshot?.tick else 0
  if @reached == horizon or (@reached >= since + since / 4 and @has_come_round()) {
    @verdict = if @last_unwell >= since {
      :ends_unwell
    } else if @last_close >= since {
      :too_close
    } else {
      :stays_well
    }
  } else if @reached == max(first_snapshot, since + since / 2) {
    @snapshot = Snapshot { tick: @reached, heat: @twin.heat, opening: @twin.blood.opening }
  }
}

fn Forecast.has_come_round(self) -> Bool {
  then = @snapshot else return false
  all = @twin.heat
  then.opening == @twin.blood.opening
    and (then.heat.body_temperature() - all.body_temperature()).abs() <= body_tolerance
    and leg.cells.all(cell => (then.heat.cells[cell] - all.cells[cell]).abs() <= cell_tolerance)
}
