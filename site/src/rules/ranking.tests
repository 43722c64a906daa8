import ./samples

test "the ranking starts with the offer's own limit" (seed: u32) {
  for planned in samples.voyages(seed) {
    :offered(made) = offer.fit(planned) else continue
    expect rank(planned, made)[0] == Limit { cause: made.cause, tons: made.load }
  }
}
