// The challenge, which is to draw one leg that keeps the bird well in every place.
import ./bird { Bird }
import ./forecast { Forecast, Verdict }
import ./place { Place }

// The bird's time in the place where it is now.
data Stay { place: Place, forecast: Forecast }

pub type Trials { earned: List<Place> = [], stay: Stay? = none }

pub fn Trials.new() -> Trials { Trials {} }

pub fn Trials.change_place(edit self) { @stay = none }

// This is none until the forecast is done.
pub fn Trials.verdict(self) -> Verdict? { try @stay?.forecast.verdict }

// The places that show a check mark. A bird may come back to one in a worse state than when it
// earned the mark, which is then hidden until the trouble is over.
pub fn Trials.passed(self) -> List<Place> {
  stay = @stay else return @earned
  @earned.filter(place => place != stay.place or not stay.forecast.sees_trouble())
}

// Call this after each of the bird's ticks.
pub fn Trials.observe(edit self, bird: Bird) {
  edit stay = @stay else {
    @stay = Stay { place: bird.place, forecast: Forecast(bird) }
    return
  }

  stay.forecast.advance()
  verdict = stay.forecast.verdict else return
  if verdict != :stays_well {
    @earned.retain(place => place != stay.place)
  } else if not stay.forecast.sees_trouble() and not @earned.has(stay.place) {
    @earned.push(stay.place)
  }
}

pub fn next_to_try(passed: [Place]) -> Place? {
  Place.all.first_where(place => not passed.has(place))
}
