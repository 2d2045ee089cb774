test "a third pick replaces the oldest, and a second press takes a pick away" {
  var picked = List<Text>()
  for (id, after) in [
    ("b", "b"), ("a", "b a"), ("c", "a c"), ("a", "c"), ("b", "c b"), ("b", "c"),
  ] {
    picked = toggle(picked, id)
    expect picked.join(" ") == after
  }
}

fn scale_for(readings: [Celsius]) -> Scale {
  profile = Profile(List.filled_by(15, k => readings.get(k)))
  Scale.to_fit([Line { label: "", direction: :down, is_second: false, readings: profile }])
}

test "the scale has round graduations" {
  expect scale_for([]).graduations() == [0, 10, 20, 30, 40]
  expect scale_for([41.0]).graduations() == [41, 42]
  expect scale_for([41.9, 43.2]).graduations() == [41, 42, 43, 44]
  expect scale_for([-3.1, 38.0]).graduations() == [-10, 0, 10, 20, 30, 40]
}

test "any readings fit the scale, which has only a few graduations" (first: i16, second: i16) {
  readings = [Celsius.units(first), Celsius.units(second)]
  scale = scale_for(readings)
  expect readings.all(reading => 0.0 <= scale.share(reading) <= 1.0)
  expect 2 <= scale.graduations().size <= 7
}
