// What's shown of a paused bird, whose vessels may have changed since. It keeps the blood and the
// figures that it had `then`, except that there's never blood where no complete path passes `now`.
import ./bird { Bird }
import ./circulation { Circulation, goes }
import ./grid { Cell }
import ./leg
import ./pressure { Flows }
import ./readings { Books, Gauge, Readings, Toe, is_fed, reaches }

pub fn flows(then: Circulation, now: Circulation) -> Flows {
  claim every step, flow in result { then.flows().get(step) == flow }
  claim if now.cuts_none_of(then) { result == then.flows() }

  // Every circuit of a Circulation is a complete path through its vessels.
  claim every (from, to), _ in result {
    any circuit in now.with_uncut(then).circuits {
      goes(circuit.path, from, to) or goes(circuit.path, to, from)
    }
  }

  possible = now.with_uncut(then).flows()
  var kept = then.flows()
  kept.retain(((from, to), _) => possible.has((from, to)) or possible.has((to, from)))
  kept
}

pub fn flow_by_cell(then: Circulation, now: Circulation) -> List<Int> {
  claim result.size == grid.cell_count
  claim every cell: Cell {
    result[cell]
      == if now.with_uncut(then).circuits.any(circuit => circuit.path.has(cell)) {
        then.flow_by_cell()[cell]
      } else {
        0
      }
  }

  (had, possible) = (then.flow_by_cell(), now.with_uncut(then).flow_by_cell())
  List.filled_by(had.size, cell => if possible[cell] > 0 { had[cell] } else { 0 })
}

pub fn figures(then: Bird, now: Circulation) -> Readings {
  claim identical(result.body, Readings.of(then).body) and result.books == Books.of(then.heat)
  claim result.making == then.making and result.losing == then.losing
  claim if now.cuts_none_of(then.blood) { identical(result, Readings.of(then)) }
  claim every k, toe in result.toes {
    if toe.has_blood { is_fed(leg.toes[k], now.with_uncut(then.blood)) }
  }

  claim every gauge in result.gauges {
    if gauge.has_reading() { reaches(now.with_uncut(then.blood), gauge.y) }
  }

  (had, possible) = (Readings.of(then), now.with_uncut(then.blood))
  proof more_circuits_reach_as_far(then.blood, possible)
  Readings {
    ..had,
    toes: List.filled_by(had.toes.size, k => toe_in(possible, had.toes[k], leg.toes[k])),
    gauges: had.gauges.map(gauge => gauge_in(possible, gauge)),
  }
}

fn toe_in(possible: Circulation, had: Toe, tip: Cell) -> Toe {
  claim if not had.has_blood or is_fed(tip, possible) { identical(result, had) }

  Toe { ..had, has_blood: had.has_blood and is_fed(tip, possible) }
}

fn gauge_in(possible: Circulation, had: Gauge) -> Gauge {
  claim if not had.has_reading() or reaches(possible, had.y) { identical(result, had) }

  if reaches(possible, had.y) { had } else { Gauge { y: had.y, down: none, up: none } }
}

proof fn more_circuits_reach_as_far(fewer: Circulation, more: Circulation) {
  spec has_all = every circuit in fewer.circuits { more.circuits.has(circuit) }
  claim every tip: Cell {
    if has_all and is_fed(tip, fewer) { is_fed(tip, more) }
  }

  claim every row: Int {
    if has_all and reaches(fewer, row) { reaches(more, row) }
  }
}
