import ./designs { Design }
import ./health
import ./samples { winner, with_line }
import ./units { ticks_per_second }
import ./vessels { Vessels }

// Takes the bird to each place in turn for a minute, and returns those that ever showed a mark.
fn marks_won(drawn: Vessels, route: [Place]) -> List<Place> {
  var bird = Bird(drawn, :ice), trials = Trials(bird), ever = Set<Place>()
  for place in route {
    bird.move_to(place)
    trials.begin_stay(bird)
    for _ in 0..60 * ticks_per_second {
      bird.tick()
      trials.advance(bird)
      for marked in trials.shown_marks() { _ = ever.add(marked) }
    }
  }

  expect ever.size == trials.shown_marks().size
  Place.all.filter(place => ever.has(place))
}

table suited_to(design: Design) -> List<Place> {
  :empty        => []
  :far_apart    => [:bath]
  :side_by_side => [:ice, :water]
  :bypassed     => [:ice, :sand, :water, :bath]
  :two_pairs    => [:ice, :water, :polar]
}

test "each design passes in just the places that suit it, whichever way round they're tried" {
  set_time_limit(120s)
  design =
    each(Design.empty, Design.far_apart, Design.side_by_side, Design.bypassed, Design.two_pairs)
  expect marks_won(design.vessels(), Place.all) == suited_to(design)
  expect marks_won(design.vessels(), Place.all.reversed()) == suited_to(design)
}

test "the challenge can be won" { expect marks_won(winner(), Place.all).size == 5 }

test "a loop that leaves out the foot doesn't pass" {
  drawn = with_line(Vessels {}, :vessel, [(2, 0), (1, 0), (1, 15), (0, 15), (0, 0)])
  expect health.of(Bird(drawn, :water)) == :starved_toe
  expect marks_won(drawn, [:water]).is_empty()
}
