test "a bird that's well is sent to the first place that it hasn't passed" {
  expect note(:well, :ice, false, [], none).title == "The duck is comfortable so far."
  expect note(:well, :ice, false, [:sand, :ice], :stays_well).body
    .ends_with("Try Chilly water next.")
  expect note(:well, :ice, true, Place.all, :stays_well).title == "One leg for all seasons!"
}

test "a panting bird's owner is only told to draw a bypass if there's none" {
  expect note(:panting, :sand, false, [], none).body.starts_with("Draw a bypass")
  expect note(:panting, :sand, true, [], none).body.starts_with("The bypass")
}

test "a mark is only held out while it may still come" {
  expect note(:well, :sand, true, [:ice], :stays_well).title == "The duck is comfortable so far."
  expect note(:well, :sand, true, [:ice], :too_close).title == "It's too close to call."
  expect note(:well, :sand, true, [:ice], :ends_unwell).title == "The duck's comfort won't last."
}

test "each trouble is called by its name, whatever marks there are" (
  passed: List<Place>,
  verdict: Verdict?,
) {
  (health, title): (Health, Str) = each(
    (:no_circuit, "No blood is flowing."),
    (:starved_toe, "A toe is getting no blood."),
    (:shivering, "The duck is shivering."),
    (:panting, "The duck is panting."),
    (:frozen_toe, "Its toes are freezing!"),
  )

  expect note(health, :ice, false, passed, verdict).title == title
}

test "a leg is only praised where it has its mark" (
  place: Place,
  marks: [Bool; 5],
  verdict: Verdict?,
) {
  passed = Place.all.filter(it => marks[Int(it)])
  title = note(:well, place, false, passed, verdict).title
  expect (title == "One leg for all seasons!") == (passed.size == 5)
  expect (title == "This leg works here.") == (passed.has(place) and passed.size < 5)
}
