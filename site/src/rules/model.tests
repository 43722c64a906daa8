// A plain model, which sails the voyage with a given load and says whether anything went wrong. It
// takes only the ship's particulars and the legs' lengths from the code that it checks.
import ./offer { fit }
import ./samples
import ./voyage { Call, Voyage }

fn burn(voyage: Voyage, call: Int) -> Int {
  knots = F64(voyage.knots.units) / 10.0
  days = F64(voyage.miles_to(call)) / knots / 24.0
  daily =
    F64(voyage.vessel.engine_tons) * (knots / 13.0).pow(3.0) + F64(voyage.vessel.generator_tons)
  tons = days * daily * (1.0 + F64(voyage.weather_margin) / 100.0)
  (tons - 1e-11).ceil().to_int() else panic("a burn is finite")  // An exact ton isn't rounded up.
}

fn refueled(voyage: Voyage, at: Int, fuel: Int) -> Int {
  later = voyage.calls[at + 1..]
  legs = (later.find_where(call => call.refuel != :no_fuel) else (later.size - 1)) + 1
  needed = voyage.reserve + List.filled_by(legs, leg => burn(voyage, at + 1 + leg)).sum()
  match voyage.calls[at].refuel {
    :no_fuel => fuel
    :just_enough => needed.clamp(fuel, voyage.vessel.tank_tons)
    :fill_tanks => voyage.vessel.tank_tons
  }
}

fn is_safe(voyage: Voyage, call: Call, cargo: Int, fuel: Int) -> Bool {
  hull = voyage.vessel.hull()
  kilograms = F64(hull.empty_tons + cargo + fuel) * 1000.0
  draft = F64(hull.keel_cm) + kilograms / F64(call.water.density * hull.volume_per_cm)
  sea_draft = F64(hull.keel_cm) + kilograms / F64(1025 * hull.volume_per_cm)
  var room = 0
  for at, hold in voyage.holds() {
    if voyage.closed_holds.has(at + 1) { continue }
    room += min(Int(hold.floor_tons), Int(hold.volume) * 100 / voyage.stowage.units)
  }

  cargo <= room
    and voyage.reserve <= fuel <= voyage.vessel.tank_tons
    and sea_draft <= F64(hull.load_line_cm)
    and draft <= F64(call.depth.units - voyage.clearance.units)
}

fn can_carry(voyage: Voyage, load: Int) -> Bool {
  to_load = voyage.calls.filter(call => call.work == :load).sum(call => call.share)
  to_land = voyage.calls.filter(call => call.work == :discharge).sum(call => call.share)
  if to_load == 0 or to_land == 0 { return false }

  var loaded = 0, landed = 0, cargo = 0
  var fuel: Int = voyage.starting_fuel
  for at, call in voyage.calls {
    fuel -= burn(voyage, at)
    if not is_safe(voyage, call, cargo, fuel) { return false }
    if call.work == :load {
      loaded += call.share
      cargo = load * loaded / to_load
    } else if call.work == :discharge {
      if loaded < to_load { return false }
      landed += call.share
      cargo = load * (to_land - landed) / to_land
    }

    fuel = refueled(voyage, at, fuel)
    if not is_safe(voyage, call, cargo, fuel) { return false }
  }

  true
}

test "the model can carry the offered load, and not a ton more" (seed: u32) {
  for voyage in samples.voyages(seed) {
    load = fit(voyage).load() else 0
    expect load == 0 or can_carry(voyage, load)
    expect not can_carry(voyage, load + 1)
  }
}
