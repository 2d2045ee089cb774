// A bird as the page shows it. A living one shows all its blood, and still.stet says what a paused
// one shows.
import ./bird { Bird }
import ./circulation { Circulation }
import ./pressure { Flows }
import ./readings { Readings }

// `remaining` is the blood that shows, if that may be less than the bird's own.
pub data Shown {
  bird: read Bird,
  flows: Flows,
  flow_by_cell: List<Int>,
  remaining: Circulation? = none,
}

pub fn Shown.of(bird: Bird) -> Shown {
  Shown { bird, flows: bird.blood.flows(), flow_by_cell: bird.blood.flow_by_cell() }
}

pub fn Shown.figures(self) -> Readings { Readings.with_blood(@bird, @remaining else @bird.blood) }
