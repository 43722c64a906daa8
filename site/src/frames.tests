import ./rules/model
import ./rules/samples

test "between stages she's never shown too deep for a port, or under her reserve" (seed: u32) {
  for planned in samples.voyages(seed) {
    :offered(made) = offer.fit(planned) else continue
    for tick in 0..=last_tick(planned) by 20 {
      frame = at_tick(planned, made, tick)
      deepest = planned.depth_at(frame.call).units - planned.clearance.units
      expect frame.fuel >= planned.reserve
      expect frame.astern != 0 or frame.draft_cm <= deepest
    }
  }
}

test "at each stage she's shown as the model has her" (seed: u32) {
  for planned in samples.voyages(seed) {
    :offered(made) = offer.fit(planned) else continue
    log = model.sail(planned, made.load) else panic("the voyage has an offer")
    for index, aboard in log {
      (call, part) = (index / 3, index % 3)
      if part == 1 { continue }
      (frame, water) = (at_tick(planned, made, 200 * call + 50 * part), planned.water_at(call))
      expect frame.call == call and frame.astern == 0 and frame.density == water.density
      expect frame.cargo == aboard.cargo and frame.stowed.sum() == aboard.cargo
      expect frame.fuel == aboard.fuel and frame.draft_cm == model.draft_cm(planned, aboard, water)
    }
  }
}
