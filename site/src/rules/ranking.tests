import ./samples { Sketch }

test "the ranking starts with the offer's own limit" (sketch: Sketch) {
  planned = sketch.voyage()
  :offered(made) = offer.fit(planned) else return
  expect rank(planned, made)[0] == Limit { cause: made.cause, tons: made.load }
}
