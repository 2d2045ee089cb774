// What will become of the bird if it's left where it is. A bird can look steady for minutes and
// then tip over, when a bypass opens one notch more. So a copy of it is run ahead, to find out.
import ./bird { Bird }
import ./health
import ./heat { Heat, degree }
import ./leg
import ./reflexes { pants_above, shivers_below }
import ./units { ticks_per_second }
import ./vessels { Opening }

pub type Verdict = stays_well | too_close | ends_unwell

// A bird that ends up nearer than this to shivering, panting or a frozen toe is too close to call.
const body_margin = 2 * degree / 100
const toe_margin = 2 * degree / 10

// The copy takes this many ticks for each of the bird's, so that no frame has much more to do.
const pace = 12

// The copy stops here if it hasn't settled, which is 85 seconds after the bird arrived.
const horizon = 85 * pace * ticks_per_second

// The copy has settled once it's this close to how it was a good while ago. That needn't mean that
// it's still, since a bypass may widen and narrow by turns for ever.
const body_tolerance = degree / 10_000
const cell_tolerance = degree / 100
const first_snapshot = 20 * ticks_per_second

data Snapshot { tick: Int, heat: Heat, opening: Opening }

// Times are in ticks since the forecast began. The bird is at `now`, and its copy at `reached`.
// `lived` has the copy as it was at each tick, which is only kept in the proofs.
pub type Forecast {
  pub readonly verdict: Verdict? = none,
  pub readonly now: Int = 0,
  pub readonly reached: Int = 0,
  pub readonly lived: ProofOnly<List<Bird>>,
  pub readonly twin: Bird,
  pub readonly is_fed: Bool,
  last_unwell: Int,
  last_close: Int,
  snapshot: Snapshot? = none,
}
  claim @is_fed == health.feeds_every_toe(@twin.blood)
  // The copy lives just as the bird would, and nothing rewrites its past.
  claim @now >= 0 and @reached >= 0
  claim @lived.size == @reached + 1 and identical(@lived[@reached], @twin)
  claim every k in 1..@lived.size { identical(@lived[k], @lived[k - 1].ticked()) }
  claim every method {
    @reached >= old @reached and every k, then in old @lived { identical(@lived[k], then) }
  }
  // No tick goes unexamined.
  claim is_last(@last_unwell, @lived, then => health.of(then) != :well)
  claim is_last(@last_close, @lived, then => not has_room(then.heat))
  claim if @snapshot is some(then) {
    20 * ticks_per_second <= then.tick <= @reached
      and then.heat == @lived[then.tick].heat
      and then.opening == @lived[then.tick].blood.opening
  }
  // A verdict waits for the copy to settle or live 17 minutes, and goes by all of its last stretch.
  claim if @verdict is some(found) {
    (@has_settled() or @reached == 17 * 60 * ticks_per_second)
      and (found != :ends_unwell) == @is_well_from(@stretch_start())
      and (found == :stays_well)
        == (@is_well_from(@stretch_start()) and @has_room_from(@stretch_start()))
  }

pub fn Forecast.new(bird: Bird) -> Forecast {
  claim identical(result.lived[0], bird)
  claim result.now == 0 and result.verdict is none and result.is_on_time()

  is_fed = health.feeds_every_toe(bird.blood)
  Forecast {
    lived: proof_only([bird]),
    twin: bird,
    is_fed,
    last_unwell: if is_well(bird, is_fed) { -1 } else { 0 },
    last_close: if is_close_to_a_limit(bird.heat) { 0 } else { -1 },
  }
}

// Whether the bird is unwell, or is known to be going to be.
pub fn Forecast.sees_trouble(self) -> Bool {
  claim result == not @is_well_from(@now)

  @last_unwell >= @now
}

// Call this after each of the bird's later ticks.
pub fn Forecast.advance(edit self) {
  claim @now == old @now + 1
  claim if old @is_on_time() { @is_on_time() }
  claim if old @verdict is not none { @verdict == old @verdict and @reached == old @reached }

  @now += 1
  for _ in 0..pace {
    if @verdict is not none { return }
    @look_further()
  }
}

// Takes the copy one tick further, and leaves the bird where it is.
pub fn Forecast.look_further(edit self) {
  proved require @verdict is none
  claim @reached == old @reached + 1 and @now == old @now
  claim if @reached == 17 * 60 * ticks_per_second { @verdict is not none }
  claim @stretch_start() == old @stretch_start() or @stretch_start() == @reached

  @tick_twin()
  @judge()
}

// Whether the copy's latest tick is the first of a stretch.
pub fn Forecast.has_begun_stretch(self) -> Bool {
  claim result == (@stretch_start() == @reached)

  (@snapshot?.tick else 0) == @reached
}

fn Forecast.tick_twin(edit self) {
  proved require @verdict is none
  claim @reached == old @reached + 1 and @now == old @now and @verdict is none

  opening = @twin.blood.opening
  @twin.tick()
  @reached += 1
  @lived = proof_only(@lived + [@twin])
  if @twin.blood.opening != opening { @is_fed = health.feeds_every_toe(@twin.blood) }
  if not is_well(@twin, @is_fed) { @last_unwell = @reached }
  if is_close_to_a_limit(@twin.heat) { @last_close = @reached }
}

fn is_well(bird: Bird, is_fed: Bool) -> Bool { is_fed and health.warmth(bird) == :well }

fn is_close_to_a_limit(all: Heat) -> Bool {
  claim result == not has_room(all)

  not (shivers_below + body_margin <= all.body_temperature() <= pants_above - body_margin)
    or leg.toes.any(tip => all.cells[tip] < toe_margin)
}

// The time since the snapshot is what will repeat, so the verdict goes by the worst of it. The
// snapshots get farther apart, so that even a slow cycle comes to fit between two.
fn Forecast.judge(edit self) {
  proved require @verdict is none
  claim @reached == old @reached and @now == old @now
  claim if @reached == horizon { @verdict is not none }

  since = @snapshot?.tick else 0
  if @reached == horizon or (@reached >= since + since / 4 and @has_come_round()) {
    @verdict = if @last_unwell >= since {
      :ends_unwell
    } else if @last_close >= since {
      :too_close
    } else {
      :stays_well
    }
  } else if @reached == max(first_snapshot, since + since / 2) {
    @snapshot = Snapshot { tick: @reached, heat: @twin.heat, opening: @twin.blood.opening }
  }
}

fn Forecast.has_come_round(self) -> Bool {
  then = @snapshot else return false
  all = @twin.heat
  then.opening == @twin.blood.opening
    and (then.heat.body_temperature() - all.body_temperature()).abs() <= body_tolerance
    and leg.cells.all(cell => (then.heat.cells[cell] - all.cells[cell]).abs() <= cell_tolerance)
}

// ## The words of the claims
// These spell out their limits, so that they don't move with the constants above.

// Whether `last` is the latest tick that passes the test, or is -1 if none does.
spec fn is_last(last: Int, lived: [Bird], test: fn(Bird) -> Bool) -> Bool {
  -1 <= last < lived.size
    and (last == -1 or test(lived[last]))
    and every k in last + 1..lived.size { not test(lived[k]) }
}

// The body is at least 0.02 °C from shivering and panting, and each toe 0.2 °C from freezing.
spec fn has_room(all: Heat) -> Bool {
  50 * (all.body_temperature() - shivers_below) >= degree
    and 50 * (pants_above - all.body_temperature()) >= degree
    and every tip in leg.toes { 5 * all.cells[tip] >= degree }
}

pub spec fn Forecast.is_well_from(self, tick: Int) -> Bool {
  every k, then in @lived { k < tick or health.of(then) == :well }
}

spec fn Forecast.has_room_from(self, tick: Int) -> Bool {
  every k, then in @lived { k < tick or has_room(then.heat) }
}

// The copy is back within 0.0001 °C in its body, and 0.01 °C in each cell, of how it was at least
// five seconds before.
spec fn Forecast.has_settled(self) -> Bool {
  then = @snapshot else return false
  all = @twin.heat
  @reached - then.tick >= 5 * ticks_per_second
    and then.opening == @twin.blood.opening
    and 10_000 * (then.heat.body_temperature() - all.body_temperature()).abs() <= degree
    and every cell in leg.cells {
      100 * (then.heat.cells[cell] - all.cells[cell]).abs() <= degree
    }
}

// The last stretch of the copy's life is the time since the latest snapshot.
pub spec fn Forecast.stretch_start(self) -> Int { @snapshot?.tick else 0 }

pub spec fn Forecast.last_stretch(self) -> [Bird] { @lived[@stretch_start()..] }

// Until there's a verdict, the copy goes twelve times as fast as the bird, for under 85 seconds.
pub spec fn Forecast.is_on_time(self) -> Bool {
  @verdict is not none or (@reached == 12 * @now and @now < 85 * ticks_per_second)
}
