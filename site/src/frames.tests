import ./rules/samples

test "between stages she's never shown too deep for a port, or under her reserve" (seed: u32) {
  for planned in samples.voyages(seed) {
    :offered(made) = offer.fit(planned) else continue
    for tick in 0..=last_tick(planned) by 20 {
      frame = at_tick(planned, made, tick)
      deepest = planned.calls[frame.call].depth.units - planned.clearance.units
      expect frame.fuel >= planned.reserve
      expect frame.astern != 0 or frame.draft_cm <= deepest
    }
  }
}
