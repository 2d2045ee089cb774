// What's shown of a paused bird, whose vessels may have changed since. It has the blood and the
// figures that it had `then`, but only from the whole paths that are still unbroken `now`.
import ./bird { Bird }
import ./circulation { Circulation, goes, keeps_to }
import ./grid { Cell }
import ./leg
import ./pressure { Flows }
import ./readings { Books, Readings, is_fed }

pub fn flows(then: Circulation, now: Circulation) -> Flows {
  claim every step, flow in result { then.flows().get(step) == flow }
  claim if now.cuts_none_of(then) { result == then.flows() }

  // Every circuit of a Circulation is a complete path through its vessels.
  claim every (from, to), _ in result {
    any circuit in then.left_in(now).circuits { goes(circuit.path, from, to) }
  }

  // A path that shows any blood shows it all the way from the heart and back.
  claim every circuit in then.left_in(now).circuits { keeps_to(circuit.path, result) }

  left = then.left_in(now).flows()
  var kept = then.flows()
  kept.retain((step, _) => left.has(step))
  prove every step, _ in left { then.flows().has(step) }
  prove every step, _ in left { kept.has(step) }
  kept
}

pub fn flow_by_cell(then: Circulation, now: Circulation) -> List<Int> {
  claim result.size == grid.cell_count
  claim every cell: Cell {
    result[cell]
      == if then.left_in(now).circuits.any(circuit => circuit.path.has(cell)) {
        then.flow_by_cell()[cell]
      } else {
        0
      }
  }

  (had, left) = (then.flow_by_cell(), then.left_in(now).flow_by_cell())
  List.filled_by(had.size, cell => if left[cell] > 0 { had[cell] } else { 0 })
}

pub fn figures(then: Bird, now: Circulation) -> Readings {
  spec left = then.blood.left_in(now)
  claim result.books == Books.of(then.heat)
  claim result.making == then.making and result.losing == then.losing
  claim if Readings.of(then) returns had {
    identical(result.body, had.body) and if now.cuts_none_of(then.blood) { identical(result, had) }
  }

  claim result.toes.map(toe => toe.has_blood) == leg.toes.map(tip => is_fed(tip, left))
  claim every gauge in result.gauges { gauge.reads_just(left.circuits) }

  Readings.with_blood(then, then.blood.left_in(now))
}
