test "a bird that's well is sent to the first place that it hasn't passed" {
  expect note(:well, :ice, false, []).title == "The duck is comfortable so far."
  expect note(:well, :ice, false, [:sand, :ice]).body.ends_with("Try Chilly water next.")
  expect note(:well, :ice, true, Place.all).title == "One leg for all seasons!"
}

test "a panting bird's owner is only told to draw a bypass if there's none" {
  expect note(:panting, :sand, false, []).body.starts_with("Draw a bypass")
  expect note(:panting, :sand, true, []).body.starts_with("The bypass")
}
