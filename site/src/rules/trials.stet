// The challenge, which is to draw one leg that keeps the bird well in every place.
import ./bird { Bird }
import ./place { Place }
import ./readings
import ./units { joule }

pub type Health = no_circuit | shivering | panting | starved_toe | frozen_toe | well

// The worst of what's wrong with the bird.
pub fn health(bird: Bird) -> Health {
  claim if result == :well { bird.reflexes.shivering == 0 and bird.reflexes.panting == 0 }

  toes = readings.toes(bird)
  if bird.blood.circuits.is_empty() { return :no_circuit }
  if toes.any(toe => not toe.has_blood) { return :starved_toe }
  if bird.reflexes.shivering > 0 { return :shivering }
  if bird.reflexes.panting > 0 { return :panting }
  if toes.any(toe => toe.celsius < 0.0) { :frozen_toe } else { :well }
}

// A bird that's warming up or cooling down passes through good health on its way. So a verdict
// waits until it has stayed the same for this many seconds, within these limits.
const settling_seconds = 8
const most_stored = 4 * joule
const most_toe_drift = 0.25

// A toe that's warmer than this is in no danger, so it needn't settle.
const safe_toe = 3.0

data Sample { is_well: Bool, stored: Int, coldest_toe: F64 }

fn Sample.of(bird: Bird) -> Sample {
  var coldest_toe = safe_toe
  for toe in readings.toes(bird) { coldest_toe = min(coldest_toe, toe.celsius) }
  Sample { is_well: health(bird) == :well, stored: bird.heat.stored(), coldest_toe }
}

fn Sample.is_like(self, other: Sample) -> Bool {
  @is_well == other.is_well
    and (@stored - other.stored).abs() < most_stored
    and (@coldest_toe - other.coldest_toe).abs() < most_toe_drift
}

// `recent` has a sample for each of the latest seconds that the bird has spent in one place.
pub type Trials { pub readonly passed: List<Place> = [], recent: List<Sample> = [] }

pub fn Trials.new() -> Trials { Trials {} }

pub fn Trials.change_place(edit self) { @recent.clear() }

// Call this once for each second of the bird's time.
pub fn Trials.observe(edit self, bird: Bird) {
  now = Sample.of(bird)
  if @recent.size == settling_seconds { _ = @recent.remove(0) }
  @recent.push(now)
  if @recent.size < settling_seconds or not @recent.all(sample => sample.is_like(now)) { return }
  @passed.retain(place => place != bird.place)
  if now.is_well { @passed.push(bird.place) }
}

pub fn next_to_try(passed: [Place]) -> Place? {
  Place.all.first_where(place => not passed.has(place))
}
