test "light cargo runs out of room, and heavy cargo out of floor" {
  hold = Hold { volume: 3_300, floor_tons: 3_200 }
  expect hold.capacity(1.95) == 1_692  // 1,693 t would need 3,301.35 m³.
  expect hold.capacity(0.40) == 3_200
}

test "each hold is rounded down to a whole ton by itself" {
  // The three holds have 11,400 m³, which would take 5,846 t if they were one.
  expect capacity(of(:little_tern, []), 1.95) == 1_692 + 2_153 + 2_000
}

test "a part cargo is spread in proportion" {
  expect stow(of(:little_tern, []), 1.50, 3_800) == [1_100, 1_400, 1_300]
}

test "a closed hold gets nothing" {
  expect stow(of(:little_tern, [2]), 1.50, 2_400) == [1_100, 0, 1_300]
  expect stow(of(:little_tern, [1, 2, 3]), 1.50, 0) == [0, 0, 0]
}

test "with every hold open, no ship's floors give out before her load line" {
  for vessel in Vessel.all { expect capacity(of(vessel, []), 0.30) > vessel.deadweight() }
}
