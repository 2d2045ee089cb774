// The challenge, which is to draw one leg that keeps the bird well in every place.
import ./bird { Bird }
import ./forecast { Forecast, Verdict }
import ./health
import ./place { Place }
import ./units

// `marks` has every check mark that the vessels have earned, and `shown_marks` leaves out one
// that's hidden for now. `forecast` is for the bird's stay in `place`, where it is now. The copy
// stops in the end, so from there on the bird itself is watched, and `fell_ill` says whether it's
// been unwell since.
pub type Trials {
  pub readonly marks: List<Place>,
  place: Place,
  pub readonly forecast: Forecast,
  pub readonly fell_ill: Bool = false,
}
  claim @place == @forecast.lived[0].place and @forecast.is_on_time()
  claim if @fell_ill { @forecast.now > @forecast.reached }
  // A verdict against the stay takes the mark away, and one for it gives it once the trouble's
  // over.
  claim if @has_failed() { not @has_mark(@place) }
  claim if @deserves_mark() { @has_mark(@place) }
  // Nothing else changes this place's mark, and nothing at all changes another's.
  claim every method {
    every place: Place {
      @has_mark(place) == old @has_mark(place)
        or (place == @place and if @has_mark(place) { @deserves_mark() } else { @has_failed() })
    }
  }

pub spec fn Trials.has_mark(self, place: Place) -> Bool { @marks.has(place) }

pub spec fn Trials.deserves_mark(self) -> Bool {
  @forecast.verdict == :stays_well and @forecast.is_well_from(@forecast.now) and not @fell_ill
}

spec fn Trials.has_failed(self) -> Bool {
  @fell_ill or @forecast.verdict is some(:too_close | :ends_unwell)
}

// The forecast is for this very bird, which lives just as its copy did, and is watched after that.
pub spec fn Trials.follows(self, bird: Bird) -> Bool {
  @place == bird.place
    and if @forecast.now <= @forecast.reached {
      identical(@forecast.lived[@forecast.now], bird)
    } else {
      @fell_ill or health.of(bird) == :well
    }
}

// `marks` are those that the bird's vessels have from earlier stays.
pub fn Trials.new(bird: Bird, marks: [Place] = []) -> Trials {
  claim result.follows(bird) and result.marks == marks
  claim result.forecast.now == 0 and result.forecast.verdict is none

  Trials { marks, place: bird.place, forecast: Forecast(bird) }
}

// Call this as soon as the bird has moved.
pub fn Trials.begin_stay(edit self, bird: Bird) {
  claim @follows(bird) and @forecast.now == 0 and @forecast.verdict is none

  @place = bird.place
  @forecast = Forecast(bird)
  @fell_ill = false
}

// This is none until the forecast is done.
pub fn Trials.verdict(self) -> Verdict? {
  claim if @forecast.now >= 85 * units.ticks_per_second { result is not none }
  claim (result is some(:too_close | :ends_unwell)) == @has_failed()

  if @fell_ill { :ends_unwell } else { @forecast.verdict }
}

// The places that show a check mark. A bird may come back to one in a worse state than when it
// earned the mark, which is then hidden until the trouble is over.
pub fn Trials.shown_marks(self) -> List<Place> {
  claim every place: Place {
    result.has(place)
      == (@has_mark(place) and (place != @place or @forecast.is_well_from(@forecast.now)))
  }

  @marks.filter(place => place != @place or not @forecast.sees_trouble())
}

// Call this after each of the bird's ticks.
pub fn Trials.advance(edit self, bird: Bird) {
  claim @place == old @place and @forecast.now == old @forecast.now + 1
  claim if @forecast.now <= @forecast.reached {
    old @forecast.now <= old @forecast.reached
      and identical(@forecast.lived[@forecast.now], (old @forecast.lived[@forecast.now]).ticked())
  }

  claim @fell_ill
    == (old @fell_ill or (@forecast.now > @forecast.reached and health.of(bird) != :well))

  @forecast.advance()
  if @forecast.now > @forecast.reached and not @fell_ill { @fell_ill = health.of(bird) != :well }
  verdict = if @fell_ill { :ends_unwell } else { @forecast.verdict else return }
  here = @place
  if verdict != :stays_well {
    @marks.retain(place => place != here)
  } else if not @forecast.sees_trouble() and not @marks.has(here) {
    @marks.push(here)
  }
}

pub fn next_to_try(shown_marks: [Place]) -> Place? {
  claim (result is none) == every place: Place { shown_marks.has(place) }
  claim if result is some(next) { not shown_marks.has(next) }

  Place.all.first_where(place => not shown_marks.has(place))
}
