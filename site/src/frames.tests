import ./rules/model
import ./rules/samples

test "between stages she's never shown too deep for a port, or under her reserve" (seed: u32) {
  for (planned, made) in samples.offers(seed) {
    for tick in 0..=ticks.last(planned) by 10 {
      frame = at_tick(planned, made, tick)
      deepest = planned.depth_at(frame.call).units - planned.clearance.units
      expect frame.fuel >= planned.reserve
      expect frame.astern != 0 or frame.draft_cm <= deepest
    }
  }
}

test "at each stage she's shown as the model has her" (seed: u32) {
  for (planned, made, log) in model.sailings(seed) {
    for index, aboard in log {
      (call, part) = (index / 3, index % 3)
      if part == 1 and not model.has_two_halves(log, call) { continue }
      (frame, water) = (at_tick(planned, made, 200 * call + 50 * part), planned.water_at(call))
      expect frame.call == call and frame.astern == 0 and frame.density == water.density
      expect frame.cargo == aboard.cargo and frame.stowed.sum() == aboard.cargo
      expect frame.fuel == aboard.fuel and frame.draft_cm == model.draft_cm(planned, aboard, water)
    }
  }
}

test "no cargo moves until the early fuel is aboard, and no fuel after that" (seed: u32) {
  for (planned, made, log) in model.sailings(seed) {
    for at, call in planned.calls {
      if not model.has_two_halves(log, at) { continue }
      for percent in [1, 49] {
        frame = at_tick(planned, made, 200 * at + percent)
        expect frame.title == "Refueling at {call.port.title}" and frame.cargo == log[3 * at].cargo
      }

      doing = if call.work == :load { "Loading" } else { "Discharging" }
      for percent in [50, 99] {
        frame = at_tick(planned, made, 200 * at + percent)
        expect frame.title == "{doing} at {call.port.title}" and frame.fuel == log[3 * at + 2].fuel
      }
    }
  }
}

test "the moment of a depth or the load line has her just as the model meets it" (seed: u32) {
  for (planned, made, log) in model.sailings(seed) {
    index = made.cause.stage()?.index else continue
    frame = at_tick(planned, made, ticks.of_stage(made, made.limiting_stage()))
    expect frame.call == index / 3 and frame.astern == 0
    expect model.Aboard { cargo: frame.cargo, fuel: frame.fuel } == log[index]
  }
}
