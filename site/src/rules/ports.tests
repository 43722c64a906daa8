test "every distance is the one that floating point gives" {
  (from, to) = (each(Port.all), each(Port.all))
  exact = F64(to.east - from.east).hypot(F64(to.south - from.south))
  expect F64(from.miles_to(to)) == exact.round()
}
