import ./designs { Design }
import ./place { Place }
import ./samples { tangle, wandering, with_line }
import ./vessels { Vessels }

fn settled(design: Design) -> Readings {
  var bird = Bird(design.vessels(), :ice)
  bird.run_for(30)
  Readings.of(bird)
}

test "a gauge reads the cells that the blood is leaving, and the blood going up is the cooler" {
  var bird = Bird(Design.side_by_side.vessels(), :ice)
  bird.run_for(30)
  for gauge in Readings.of(bird).gauges {
    artery = bird.heat.cells[samples.cell(-1, gauge.y - 1)]
    vein = bird.heat.cells[samples.cell(0, gauge.y)]
    expect gauge.down == celsius(artery) and gauge.up == celsius(vein)
    expect artery > vein
  }
}

// From the fork, one way back has 10 pieces and the other has 30.
test "a gauge gives more weight to the vessel that carries more" {
  hairpin = with_line(Vessels {}, :vessel, [(2, 0), (2, 18), (0, 18), (0, 0)])
  var bird = Bird(with_line(hairpin, :vessel, [(2, 8), (4, 8), (4, 0)]), :ice)
  bird.run_for(10)
  [short, long] =
    [4, 0].map(across => celsius(bird.heat.cells[samples.cell(across, 4)])) else panic("that's two")
  expect short > long + 5.0
  expect (
    (Gauge.at(bird.heat, bird.blood.circuits, 4).up else 0.0) - (3.0 * short + long) / 4.0
  ).abs() < 0.01
}

test "a vein that runs level with a gauge doesn't count as blood going down" {
  set_time_limit(120s)
  var bird = Bird(samples.level_vein(), :ice)
  bird.run_for(120)
  gauges = Readings.of(bird).gauges
  expect gauges.map(gauge => gauge.down?.to_fixed(0)) == ["36", "32", "30"]
  expect gauges.map(gauge => gauge.up?.to_fixed(0)) == ["16", "12", "10"]
}

test "the body and each toe have a thermometer of their own" {
  var bird = Bird(Design.side_by_side.vessels(), each(Place.polar, Place.bath))
  bird.run_for(20)
  shown = Readings.of(bird)
  expect (shown.body - F64(bird.heat.body) / 120_000_000.0).abs() < 0.0001
  expect shown.toes.map(toe => toe.celsius)
    == leg.toes.map(tip => F64(bird.heat.cells[tip]) / 100_000.0)
}

test "a loop that goes to only some toes feeds only those" {
  (line, fed) = each((0, [false, true, true]), (1, [true, false, false]))
  var drawn = Vessels {}
  drawn.draw(Design.two_pairs.lines()[line].cells, :vessel)
  expect Readings.of(Bird(drawn, :ice)).toes.map(toe => toe.has_blood) == fed
}

test "far apart, the blood comes back cold" {
  top = settled(:far_apart).gauges[0]
  expect (top.down else 0.0) > 36.0 and (top.up else 99.0) < 18.0
}

test "with no vessels, there's no blood to measure, and none in the toes" {
  empty = settled(:empty)
  expect empty.gauges.all(gauge => gauge.down is none and gauge.up is none)
  expect not empty.toes.any(toe => toe.has_blood)
}

test "every other design feeds all three toes" {
  design = each(Design.far_apart, Design.side_by_side, Design.bypassed, Design.two_pairs)
  expect Readings.of(Bird(design.vessels(), :ice)).toes.map(toe => toe.has_blood)
    == [true, true, true]
}

test "the books are in joules" {
  var all = Heat(0)
  all.make(10 * joule)
  all.pant(13 * joule)
  expect Books.of(all) == Books { made: 10, stored: -3, lost: 13 }
}

// ## Against a plain model

// Blood that's going down has never been as low before, and blood that's coming up never will be
// again. So each way has all the blood that gets to the row, and none of it twice.
fn expect_each_drop_once(bird: Bird) {
  for y in 1..=15 {
    var down = List<(Cell, Int)>(), up = List<(Cell, Int)>(), arriving = 0
    for circuit in bird.blood.circuits {
      rows = circuit.path.map(grid.row_of)
      if rows.has(y) { arriving += circuit.flow }
      for k in 1..rows.size {
        leaving = (circuit.path[k - 1], Int(circuit.flow))
        if rows[k] == y and rows[..k].all(row => row < y) { down.push(leaving) }
        if rows[k - 1] == y and rows[k..].all(row => row < y) { up.push(leaving) }
      }
    }

    gauge = Gauge.at(bird.heat, bird.blood.circuits, y)
    for (reading, streams) in [(gauge.down, down), (gauge.up, up)] {
      expect streams.sum(stream => stream.1) == arriving and (reading is none) == (arriving == 0)
      carried = streams.sum(((cell, flow)) => celsius(bird.heat.cells[cell]) * F64(flow))
      expect ((reading else continue) - carried / F64(arriving)).abs() < 0.001
    }
  }
}

test "blood counts once each way at every height, however it wanders or branches" (
  seed: u16,
  density: u8,
) {
  set_time_limit(120s)
  var drawn = tangle(seed, density / 2)
  drawn.draw(wandering(seed), :vessel)
  var bird = Bird(drawn, :ice)
  bird.run_for(1)
  expect_each_drop_once(bird)
}

// So their readings are the same whichever crossing is counted.
test "a ready-made layout's blood crosses each height just once each way" {
  blood = Circulation(Design.all[each(0..5)].vessels(), each(0, 8))
  for circuit in blood.circuits {
    rows = circuit.path.map(grid.row_of)
    for y in 1..=15 {
      expect List
          .filled_by(rows.size - 1, k => rows[k] + rows[k + 1])
          .count(sum => sum == 2 * y - 1)
        == 2
    }
  }
}
