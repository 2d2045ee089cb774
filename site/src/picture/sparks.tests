import ../rules/designs { Design }
import ../rules/place { Place }

// Each spark as it begins its last hop, over a minute and a half.
fn endings(design: Design, place: Place) -> List<Spark> {
  var bird = Bird(design.vessels(), place), sparks = Sparks(), seen = List<Spark>()
  bird.run_for(30)
  for _ in 0..1800 {
    sparks.step(bird, 0.05)
    seen.append(sparks.all.filter(spark => spark.fate is not :bound_for(_) and spark.progress == 0))
  }

  seen
}

fn percent(sparks: [Spark], is_counted: fn(Spark) -> Bool) -> Int {
  100 * sparks.count(is_counted) / sparks.size
}

test "side by side, most sparks take a shortcut home, and far apart, most are lost" {
  (close, apart) = (endings(:side_by_side, :ice), endings(:far_apart, :ice))
  expect percent(close, spark => spark.fate is :home(_) and spark.took_shortcut) > 60
  expect percent(close, spark => spark.fate == :lost) < 30
  expect percent(apart, spark => spark.fate == :lost) > 50
}

test "no sparks set out while no blood flows" {
  var sparks = Sparks()
  bird = Bird(Design.empty.vessels(), :ice)
  for _ in 0..100 { sparks.step(bird, 0.05) }
  expect sparks.all.is_empty()
}

test "a spark only leaves the blood for somewhere cooler" (design: Design, place: Place) {
  var bird = Bird(design.vessels(), place)
  bird.run_for(1)
  for cell, ways in currents.by_cell(bird) {
    for way in ways {
      if way.hop is :shortcut(next) | :through_flesh(next) {
        expect bird.heat.cells[next] < bird.heat.cells[cell]
      }
    }
  }
}
