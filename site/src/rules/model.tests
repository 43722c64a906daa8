// A plain model, which sails the voyage with a given load and says whether anything went wrong. It
// takes only the ship's particulars and the legs' lengths from the code that it checks.
import ./limits { Cause, Stage }
import ./offer { fit }
import ./samples
import ./voyage { Voyage }
import ./water { Water }

fn burn(voyage: Voyage, call: Int) -> Int {
  knots = F64(voyage.knots.units) / 10.0
  days = F64(voyage.miles_to(call)) / knots / 24.0
  daily =
    F64(voyage.vessel.engine_tons) * (knots / 13.0).pow(3.0) + F64(voyage.vessel.generator_tons)
  tons = days * daily * (1.0 + F64(voyage.weather_margin) / 100.0)
  (tons - 1e-11).ceil().to_int() else panic("a burn is finite")  // An exact ton isn't rounded up.
}

pub fn total_burn(voyage: Voyage) -> Int {
  List.filled_by(voyage.calls.size, call => burn(voyage, call)).sum()
}

pub fn miles(voyage: Voyage) -> Int {
  ports = voyage.calls.map(call => call.port)
  List.filled_by(ports.size - 1, leg => ports[leg].miles_to(ports[leg + 1])).sum()
}

// The days at sea, written to the nearest tenth.
pub fn days(voyage: Voyage) -> Text {
  tenths = F64(100 * miles(voyage)) / F64(24 * voyage.knots.units)
  (tenths.round() / 10.0).to_fixed(1)
}

fn refueled(voyage: Voyage, at: Int, fuel: Int) -> Int {
  later = voyage.calls[at + 1..]
  legs = (later.find_where(call => call.refuel != :no_fuel) else (later.size - 1)) + 1
  needed = voyage.reserve + List.filled_by(legs, leg => burn(voyage, at + 1 + leg)).sum()
  match voyage.calls[at].refuel {
    :no_fuel => fuel
    :just_enough => needed.clamp(fuel, voyage.vessel.tank_tons)
    :fill_tanks => voyage.vessel.tank_tons
  }
}

pub data Aboard { cargo: Int, fuel: Int }

// What's aboard as she arrives at each call and as she leaves it. That's none if the cargo or the
// fuel goes wrong, which it then would with any load.
pub fn sail(voyage: Voyage, load: Int) -> List<Aboard>? {
  to_load = voyage.calls.filter(call => call.work == :load).sum(call => call.share)
  to_land = voyage.calls.filter(call => call.work == :discharge).sum(call => call.share)
  if to_load == 0 or to_land == 0 { return none }

  var log = List<Aboard>(), loaded = 0, landed = 0, cargo = 0
  var fuel: Int = voyage.starting_fuel
  for at, call in voyage.calls {
    fuel -= burn(voyage, at)
    log.push(Aboard { cargo, fuel })
    if fuel < voyage.reserve or fuel > voyage.vessel.tank_tons { return none }
    if call.work == :load {
      loaded += call.share
      cargo = load * loaded / to_load
    } else if call.work == :discharge {
      if loaded < to_load { return none }
      landed += call.share
      cargo = load * (to_land - landed) / to_land
    }

    fuel = refueled(voyage, at, fuel)
    log.push(Aboard { cargo, fuel })
  }

  log
}

pub fn draft_cm(voyage: Voyage, aboard: Aboard, water: Water) -> Int {
  hull = voyage.vessel.hull()
  kilograms = F64(hull.empty_tons + aboard.cargo + aboard.fuel) * 1000.0
  draft = F64(hull.keel_cm) + kilograms / F64(water.density * hull.volume_per_cm)
  draft.ceil().to_int() else panic("a draft is finite")
}

fn room(voyage: Voyage) -> Int {
  var tons = 0
  for at, hold in voyage.holds() {
    if voyage.figures.closed_holds(voyage.vessel).has(at + 1) { continue }
    tons += min(
      Int(hold.floor_tons),
      Int(hold.volume) * 100 / voyage.figures.stowage(voyage.cargo).units,
    )
  }

  tons
}

// The tons by which the load may be over or under the order.
fn leeway(voyage: Voyage) -> F64 { F64((voyage.order else 0) * voyage.more_or_less) / 100.0 }

// The limits that this load breaks, in the order that she meets them, or none if she can't sail.
pub fn broken_by(voyage: Voyage, load: Int) -> List<Cause>? {
  var broken = List<Cause>()
  if voyage.order is some(order) and F64(load - order) > leeway(voyage) {
    broken.push(:term(:order))
  }

  if load > room(voyage) { broken.push(:holds) }
  for index, aboard in try sail(voyage, load) {
    port = voyage.calls[index / 2].port
    (depth, water) = (voyage.figures.depth(port), voyage.figures.water(port))
    if draft_cm(voyage, aboard, :salt) > voyage.vessel.hull().load_line_cm {
      broken.push(:load_line(Stage { index }))
    }

    if draft_cm(voyage, aboard, water) > depth.units - voyage.clearance.units {
      broken.push(:depth(Stage { index }))
    }
  }

  broken
}

fn can_carry(voyage: Voyage, load: Int) -> Bool {
  broken_by(voyage, load) is some([]) and F64((voyage.order else 0) - load) <= leeway(voyage)
}

// This is 0 if she can't carry a ton, or enough for the order. No ship carries 100,000 t.
pub fn greatest_load(voyage: Voyage) -> Int {
  most = 100_000.partition_point(load => broken_by(voyage, load + 1) is some([]))
  if can_carry(voyage, most) { most } else { 0 }
}

test "the model can carry the offered load, and not a ton more" (seed: u32) {
  for voyage in samples.voyages(seed) {
    load = fit(voyage).load() else 0
    expect load == 0 or can_carry(voyage, load)
    expect not can_carry(voyage, load + 1)
  }
}

test "an offer has the model's figures, and the first limit that a ton more breaks" (seed: u32) {
  for voyage in samples.voyages(seed) {
    :offered(made) = fit(voyage) else continue
    expect sail(voyage, made.load)
      == made.conditions.map(it => Aboard { cargo: it.cargo, fuel: it.fuel })
    expect broken_by(voyage, made.load + 1)?.first() == made.cause
  }
}

test "any voyage that can be saved gets the model's greatest load" (voyage: Voyage) {
  expect (fit(voyage).load() else 0) == greatest_load(voyage)
}
