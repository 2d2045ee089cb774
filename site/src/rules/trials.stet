// The challenge, which is to draw one leg that keeps the bird well in every place.
import ./bird { Bird }
import ./forecast { Forecast, Verdict }
import ./place { Place }

// `forecast` is for the bird's stay in `place`, where it is now.
pub type Trials { earned: List<Place> = [], place: Place, forecast: Forecast }

pub fn Trials.new(bird: Bird) -> Trials { Trials { place: bird.place, forecast: Forecast(bird) } }

// Call this as soon as the bird has moved.
pub fn Trials.begin_stay(edit self, bird: Bird) {
  @place = bird.place
  @forecast = Forecast(bird)
}

// This is none until the forecast is done.
pub fn Trials.verdict(self) -> Verdict? { @forecast.verdict }

// The places that show a check mark. A bird may come back to one in a worse state than when it
// earned the mark, which is then hidden until the trouble is over.
pub fn Trials.passed(self) -> List<Place> {
  @earned.filter(place => place != @place or not @forecast.sees_trouble())
}

// Call this after each of the bird's ticks.
pub fn Trials.advance(edit self) {
  @forecast.advance()
  verdict = @forecast.verdict else return
  here = @place
  if verdict != :stays_well {
    @earned.retain(place => place != here)
  } else if not @forecast.sees_trouble() and not @earned.has(here) {
    @earned.push(here)
  }
}

pub fn next_to_try(passed: [Place]) -> Place? {
  Place.all.first_where(place => not passed.has(place))
}
