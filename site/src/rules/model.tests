// A plain model, which sails the voyage with a given load and says whether anything went wrong. It
// takes only the ship's particulars and the legs' lengths from the code that it checks.
import ./limits { Cause, Stage }
import ./offer { Offer, fit }
import ./samples
import ./voyage { Call, Voyage, Work }
import ./water { Water }

fn burn(voyage: Voyage, call: Int) -> Int {
  knots = F64(voyage.knots.units) / 10.0
  days = F64(voyage.miles_to(call)) / knots / 24.0
  daily =
    F64(voyage.vessel.engine_tons) * (knots / 13.0).pow(3.0) + F64(voyage.vessel.generator_tons)
  tons = days * daily * (1.0 + F64(voyage.weather_margin) / 100.0)
  (tons - 1e-11).ceil().to_int() else panic("a burn is finite")  // An exact ton isn't rounded up.
}

pub fn total_burn(voyage: Voyage) -> Int {
  List.filled_by(voyage.calls.size, call => burn(voyage, call)).sum()
}

pub fn miles(voyage: Voyage) -> Int {
  ports = voyage.calls.map(call => call.port)
  List.filled_by(ports.size - 1, leg => ports[leg].miles_to(ports[leg + 1])).sum()
}

// The days at sea, written to the nearest tenth.
pub fn days(voyage: Voyage) -> Text {
  tenths = F64(100 * miles(voyage)) / F64(24 * voyage.knots.units)
  (tenths.round() / 10.0).to_fixed(1)
}

fn refueled(voyage: Voyage, at: Int, fuel: Int) -> Int {
  later = voyage.calls[at + 1..]
  legs = (later.find_where(call => call.refuel != :no_fuel) else (later.size - 1)) + 1
  needed = voyage.reserve + List.filled_by(legs, leg => burn(voyage, at + 1 + leg)).sum()
  match voyage.calls[at].refuel {
    :no_fuel => fuel
    :just_enough => needed.clamp(fuel, voyage.vessel.tank_tons)
    :fill_tanks => voyage.vessel.tank_tons
  }
}

pub data Aboard { cargo: Int, fuel: Int }

// What's aboard as she arrives at each call, before any cargo moves there, and as she leaves.
// That's none if the cargo or the fuel goes wrong, which it then would with any load.
pub fn sail_by_shares(voyage: Voyage, load: Int) -> List<Aboard>? {
  to_load = voyage.calls.filter(call => call.work == :load).sum(call => call.share)
  to_land = voyage.calls.filter(call => call.work == :discharge).sum(call => call.share)
  if to_load == 0 or to_land == 0 { return none }

  var log = List<Aboard>(), loaded = 0, landed = 0, cargo = 0
  var fuel: Int = voyage.starting_fuel
  for at, call in voyage.calls {
    fuel -= burn(voyage, at)
    log.push(Aboard { cargo, fuel })
    if fuel < voyage.reserve or fuel > voyage.vessel.tank_tons { return none }
    leaving_with = refueled(voyage, at, fuel)
    if call.is_fuel_first and call.work != :no_cargo { fuel = leaving_with }
    log.push(Aboard { cargo, fuel })
    if call.work == :load {
      loaded += call.share
      cargo = load * loaded / to_load
    } else if call.work == :discharge {
      if loaded < to_load { return none }
      landed += call.share
      cargo = load * (to_land - landed) / to_land
    }

    fuel = leaving_with
    log.push(Aboard { cargo, fuel })
  }

  log
}

pub fn takes_fuel(voyage: Voyage, call: Int) -> Bool {
  log = sail_by_shares(voyage, load: 0) else return false
  log[3 * call + 2].fuel > log[3 * call].fuel
}

// Whether the log has her take fuel at this call, and then move cargo.
pub fn has_two_halves(log: [Aboard], call: Int) -> Bool {
  (arriving, halfway, leaving) = (log[3 * call], log[3 * call + 1], log[3 * call + 2])
  halfway.fuel != arriving.fuel and halfway.cargo != leaving.cargo
}

pub fn draft_cm(voyage: Voyage, aboard: Aboard, water: Water) -> Int {
  hull = voyage.vessel.hull()
  kilograms = F64(hull.empty_tons + aboard.cargo + aboard.fuel) * 1000.0
  draft = F64(hull.keel_cm) + kilograms / F64(water.density * hull.volume_per_cm)
  draft.ceil().to_int() else panic("a draft is finite")
}

fn room(voyage: Voyage) -> Int {
  var tons = 0
  for at, hold in voyage.holds() {
    if voyage.figures.closed_holds(voyage.vessel).has(at + 1) { continue }
    tons += min(
      Int(hold.floor_tons),
      Int(hold.volume) * 100 / voyage.figures.stowage(voyage.cargo).units,
    )
  }

  tons
}

// The tons by which the load may be over or under the order.
fn leeway(voyage: Voyage) -> F64 { F64((voyage.order else 0) * voyage.more_or_less) / 100.0 }

pub fn order_least(voyage: Voyage) -> Int {
  (F64(voyage.order else 0) - leeway(voyage)).ceil().to_int() else panic("an order is finite")
}

// The limits that this load breaks, in the order that they win ties, or none if she can't sail.
pub fn broken_by(voyage: Voyage, load: Int) -> List<Cause>? {
  var broken = List<Cause>()
  if voyage.order is some(order) and F64(load - order) > leeway(voyage) {
    broken.push(:term(:order))
  }

  var log = try sail_by_shares(voyage, load)
  if voyage.division == :by_tons {
    if load > mosts(working(voyage, :load)) { broken.push(:term(:loading_ports)) }
    if load > mosts(working(voyage, :discharge)) { broken.push(:term(:discharging_ports)) }
    for index in 0..log.size {
      log[index].cargo = max(0, load - mosts(parcels_at(voyage, index).ashore))
    }
  }

  if load > room(voyage) { broken.push(:holds) }
  for index, aboard in log { broken.extend(broken_at(voyage, index, aboard)) }

  broken
}

pub fn broken_at(voyage: Voyage, index: Size, aboard: Aboard) -> List<Cause> {
  var broken = List<Cause>()
  port = voyage.calls[index / 3].port
  (depth, water) = (voyage.figures.depth(port), voyage.figures.water(port))
  if draft_cm(voyage, aboard, :salt) > voyage.vessel.hull().load_line_cm {
    broken.push(:load_line(Stage { index }))
  }

  if draft_cm(voyage, aboard, water) > depth.units - voyage.clearance.units {
    broken.push(:depth(Stage { index }))
  }

  broken
}

// This stands for a blank most, and is more than any load that's tried.
const no_most = 10_000_000_000

pub fn working(voyage: Voyage, work: Work) -> List<Call> {
  voyage.calls.filter(call => call.work == work)
}

pub fn leasts(calls: [Call]) -> Int { calls.sum(call => Int(call.at_least else 0)) }

fn mosts(calls: [Call]) -> Int {
  calls.sum(call => call.at_most.map(most => Int(most)) else no_most)
}

pub data Parcels { aboard: List<Call>, ashore: List<Call> }

// Whose cargo is aboard at a stage, and whose isn't.
pub fn parcels_at(voyage: Voyage, index: Int) -> Parcels {
  (behind, ahead) = (voyage.calls[..(index + 1) / 3], voyage.calls[(index + 1) / 3..])
  if ahead.any(call => call.work == :load) {
    Parcels {
      aboard: behind.filter(call => call.work == :load),
      ashore: ahead.filter(call => call.work == :load),
    }
  } else {
    Parcels {
      aboard: ahead.filter(call => call.work == :discharge),
      ashore: behind.filter(call => call.work == :discharge),
    }
  }
}

// The most cargo that floats at each stage, found by trying. That's -1 if she's too deep with none.
fn rooms(voyage: Voyage) -> List<Int>? {
  log = try sail_by_shares(voyage, load: 0)
  List.filled_by(log.size, index => {
    100_000.partition_point(
      cargo => broken_at(voyage, index, Aboard { ..log[index], cargo }).is_empty()
    ) - 1
  })
}

// Whether some split by tons takes her on from this stage, with a cargo in this range, to the end.
// It follows the least and the most that she could have aboard.
fn can_go_on(voyage: Voyage, room_at: [Int], load: Int, from: Int, cargo: (Int, Int)) -> Bool {
  var low = cargo.0, high = cargo.1
  for index in from..room_at.size {
    call = voyage.calls[index / 3]
    if index > from and index % 3 == 2 and call.work != :no_cargo {
      (least, most) = (leasts([call]), mosts([call]))
      if least > most { return false }
      (low, high) = if call.work == :load {
        (low + least, high + most)
      } else {
        (low - most, high - least)
      }
    }

    low = max(low, if parcels_at(voyage, index).ashore.is_empty() { load } else { 0 })
    high = min(high, min(load, room_at[index]))
    if low > high { return false }
  }

  low == 0
}

// What's aboard at each stage. By tons, she leaves each call with the most that lets her go on, and
// this is none if no split fits.
pub fn sail(voyage: Voyage, load: Int) -> List<Aboard>? {
  var log = try sail_by_shares(voyage, load)
  if voyage.division == :by_shares { return log }

  room_at = try rooms(voyage)
  if not can_go_on(voyage, room_at, load, from: 0, cargo: (0, 0)) { return none }
  var cargo = 0
  for at, call in voyage.calls {
    log[3 * at].cargo = cargo
    log[3 * at + 1].cargo = cargo
    (least, most) = (leasts([call]), min(load, mosts([call])))
    (low, high) = match call.work {
      :load => (cargo + least, cargo + most)
      :discharge => (cargo - most, cargo - least)
      :no_cargo => (cargo, cargo)
    }

    cargo = low + (high - low).partition_point(
      more => can_go_on(voyage, room_at, load, 3 * at + 2, (low + more + 1, high))
    )
    log[3 * at + 2].cargo = cargo
  }

  log
}

// The drawn voyages that get an offer, each with its offer and the model's log for that load.
pub fn sailings(seed: u32) -> List<(Voyage, Offer, List<Aboard>)> {
  samples.offers(seed).map(((planned, made)) => {
    log = sail(planned, made.load) else panic("the model can't sail with the offered load")
    (planned, made, log)
  })
}

fn can_carry(voyage: Voyage, load: Int) -> Bool {
  broken_by(voyage, load) is some([]) and load >= order_least(voyage) and can_split(voyage, load)
}

fn can_split(voyage: Voyage, load: Int) -> Bool {
  voyage.division == :by_shares
    or can_go_on(voyage, rooms(voyage) else return false, load, from: 0, cargo: (0, 0))
}

// This is 0 if she can't carry a ton, or enough for the terms. No ship carries 100,000 t.
pub fn greatest_load(voyage: Voyage) -> Int {
  most = 100_000.partition_point(load => broken_by(voyage, load + 1) is some([]))
  if can_carry(voyage, most) { most } else { 0 }
}

test "the model can carry the offered load, and not a ton more" (seed: u32) {
  for voyage in samples.voyages(seed) {
    load = fit(voyage).load() else 0
    expect load == 0 or can_carry(voyage, load)
    expect not can_carry(voyage, load + 1)
    expect load == greatest_load(voyage)
  }
}

test "an offer has the model's figures, and the first limit that a ton more breaks" (seed: u32) {
  for (voyage, made) in samples.offers(seed) {
    expect sail(voyage, made.load)
      == made.conditions.map(it => Aboard { cargo: it.cargo, fuel: it.fuel })
    expect broken_by(voyage, made.load + 1)?.first() == made.cause
  }
}

test "any voyage that can be saved gets the model's greatest load" (voyage: Voyage) {
  expect (fit(voyage).load() else 0) == greatest_load(voyage)
}
