test "a third tick replaces the oldest, and a second press takes a tick away" {
  var ticked = List<Text>()
  for (id, after) in [
    ("b", "b"), ("a", "b a"), ("c", "a c"), ("a", "c"), ("b", "c b"), ("b", "c"),
  ] {
    ticked = toggle(ticked, id)
    expect ticked.join(" ") == after
  }
}

fn scale_for(readings: [Celsius]) -> Scale {
  profile = Profile(List.filled_by(15, k => readings.get(k)))
  Scale.to_fit([Line { label: "", direction: :down, is_second: false, readings: profile }])
}

test "the scale has round marks" {
  expect scale_for([]).marks() == [0, 10, 20, 30, 40]
  expect scale_for([41.0]).marks() == [41, 42]
  expect scale_for([41.9, 43.2]).marks() == [41, 42, 43, 44]
  expect scale_for([-3.1, 38.0]).marks() == [-10, 0, 10, 20, 30, 40]
}

test "any readings fit the scale, which has only a few marks" (first: i16, second: i16) {
  readings = [Celsius.units(first), Celsius.units(second)]
  scale = scale_for(readings)
  expect readings.all(reading => 0.0 <= scale.share(reading) <= 1.0)
  expect 2 <= scale.marks().size <= 7
}
