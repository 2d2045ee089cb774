test "each reflex is half on in the middle of its range" {
  expect Reflexes {}.at(4_045_000) == Reflexes { shivering: 50, sleekness: 0 }
  expect Reflexes {}.at(4_095_000) == Reflexes { sleekness: 50 }
  expect Reflexes {}.at(4_140_000) == Reflexes { sleekness: 100, opening: 4 }
  expect Reflexes {}.at(4_220_000) == Reflexes { sleekness: 100, opening: 8, panting: 50 }
}

test "a temperature that wavers at a notch doesn't move the bypasses" {
  opened = Reflexes {}.at(4_140_001)
  expect opened.opening == 4 and opened.at(4_139_999).opening == 4
}
