// At 10.40 m, Marigold displaces 940 × 50 = 47,000 m³, which is 48,175 t of sea water.
expect Vessel.marigold.deadweight() == 48_175 - 9_800
expect Vessel.all.map(vessel => vessel.deadweight()) == [8_808, 38_375, 62_000, 80_510]

test "one ton over her deadweight puts the load line under" {
  expect Vessel.marigold.draft_cm(38_375, :salt) == 1040
  expect Vessel.marigold.draft_cm(38_376, :salt) == 1041
}

test "the same weight floats deeper in a river" {
  // 48,175 t of fresh water is 48,175 m³, or 963.5 cm of hull above the keel's 100.
  expect Vessel.marigold.draft_cm(38_375, :fresh) == 1064
  expect Vessel.marigold.draft_cm(38_375, :brackish) == 1053
}

test "water that's too shallow for the empty ship leaves a negative deadweight" {
  expect Vessel.long_harvest.deadweight_at(300, :fresh) == 12_600 - 14_200
}
