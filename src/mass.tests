const usual = Tolerance { floor_kg: 500, basis_points: 200 }

test "a light box gets the floor, in both directions" {
  expect usual.allows(10_000, 10_500) and usual.allows(10_000, 9_500)
  expect not usual.allows(10_000, 10_501) and not usual.allows(10_000, 9_499)
}

test "a heavy box gets the percentage, rounded down" {
  expect usual.allowed_gap_kg(30_049) == 600 and usual.allowed_gap_kg(30_050) == 601
  expect usual.allows(30_049, 30_649) and not usual.allows(30_049, 30_650)
}

test "the percentage is of the declared mass, and not the verified one" {
  expect not usual.allows(30_000, 30_610)
  expect usual.allows(30_610, 30_000)
}

test "the extremes" {
  exact = Tolerance { floor_kg: 0, basis_points: 0 }
  expect exact.allows(1_000_000, 1_000_000) and not exact.allows(1_000_000, 999_999)

  whole = Tolerance { floor_kg: 0, basis_points: 10_000 }
  expect whole.allows(1_000_000, 1) and whole.allows(1, 2) and not whole.allows(1, 3)
}
