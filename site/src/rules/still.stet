// What's shown of a paused bird, whose vessels may have changed since. It keeps the blood and the
// figures that it had `then`, except that there's never blood where no complete path passes `now`.
import ./bird { Bird }
import ./circulation { Circulation }
import ./grid
import ./leg
import ./pressure { Flows }
import ./readings { Readings, is_fed }

pub fn flows(then: Circulation, now: Circulation) -> Flows {
  possible = now.with_uncut(then).flows()
  var kept = then.flows()
  kept.retain(((from, to), _) => possible.has((from, to)) or possible.has((to, from)))
  kept
}

pub fn flow_by_cell(then: Circulation, now: Circulation) -> List<Int> {
  (had, possible) = (then.flow_by_cell(), now.with_uncut(then).flow_by_cell())
  List.filled_by(had.size, cell => if possible[cell] > 0 { had[cell] } else { 0 })
}

pub fn figures(then: Bird, now: Circulation) -> Readings {
  possible = now.with_uncut(then.blood)
  var kept = Readings.of(then)
  for k, edit toe in kept.toes {
    toe.has_blood = toe.has_blood and is_fed(leg.toes[k], possible)
  }

  for edit gauge in kept.gauges {
    if not reaches(possible, gauge.y) { (gauge.down, gauge.up) = (none, none) }
  }

  kept
}

// The heart is above the leg, so blood that gets to a row has come down to it, and goes back up.
fn reaches(blood: Circulation, row: Int) -> Bool {
  blood.circuits.any(circuit => circuit.path.any(cell => grid.row_of(cell) == row))
}
