// How much fuel each leg burns, and what that leaves in the tanks at each call.
import ./limits { Stage }
import ./voyage { Call, Refuel, Voyage }

// A vessel's `engine_tons` is what she burns in a day at this speed, in tenths of a knot.
const service_speed = 130

// Far more than any leg burns. This only serves to prove that no total of fuel overflows.
const burn_bound = 100_000

// The level of her fuel at one call. A list of these is always named `tanks`.
pub data Tanks { arrival: Int, departure: Int }

// The fuel for the leg that ends at this call, rounded up to a ton. The engine's daily burn goes
// with the cube of the speed, and the generators burn the same at any speed.
pub fn burn_to(voyage: Voyage, call: Int) -> Size {
  require 0 <= call < voyage.calls.size
  claim never panics
  claim result <= burn_bound
  claim if call == 0 {
    result == 0
  } else {
    miles = voyage.calls[call - 1].port.miles_to(voyage.calls[call].port)
    lasts_for(voyage, miles, result) and not lasts_for(voyage, miles, result - 1)
  }

  speed = voyage.knots.units
  scale = service_speed * service_speed * service_speed
  scaled_daily_burn =
    voyage.vessel.engine_tons * speed * speed * speed + voyage.vessel.generator_tons * scale

  // This keeps the next line's product far from overflowing.
  prove 0 <= scaled_daily_burn <= 200_000_000
  scaled_burn = scaled_daily_burn * voyage.miles_to(call) * 10 * (100 + voyage.weather_margin)
  scaled_burn.ceil_div(scale * speed * 24 * 100)
}

// Whether these tons are at least days × daily burn × margin. Each of those is a fraction, given as
// its top and its bottom, so nothing is rounded.
pub spec fn lasts_for(voyage: Voyage, miles: Int, tons: Int) -> Bool {
  (vessel, tenths) = (voyage.vessel, voyage.knots.units)
  days = (10 * miles, 24 * tenths)
  effort = (tenths * tenths * tenths, 130 * 130 * 130)
  daily = (vessel.engine_tons * effort.0 + vessel.generator_tons * effort.1, effort.1)
  margin = (100 + voyage.weather_margin, 100)
  tons * days.1 * daily.1 * margin.1 >= days.0 * daily.0 * margin.0
}

pub fn total_burn(voyage: Voyage) -> Int {
  List.filled_by(voyage.calls.size, call => burn_to(voyage, call)).sum()
}

// What's in the tanks at each call, if she follows the operator's choices. This doesn't judge the
// plan, so a level may be under the reserve, or even negative.
pub fn plan(voyage: Voyage) -> List<Tanks> {
  claim never panics
  claim is_plan(voyage, result)

  var tanks = List<Tanks>()
  for at in 0..voyage.calls.size {
    invariant at == 0 or tanks[at - 1].departure >= -at * burn_bound

    arrival = if at == 0 {
      voyage.starting_fuel
    } else {
      tanks[at - 1].departure - burn_to(voyage, at)
    }

    tanks.push(Tanks { arrival, departure: after_refueling(voyage, at, arrival) })
  }

  tanks
}

// Fuel leaves the tanks only by being burned, and comes aboard only as each call's choice says.
pub spec fn is_plan(voyage: Voyage, tanks: [Tanks]) -> Bool {
  tanks.size == voyage.calls.size
    and tanks[0].arrival == voyage.starting_fuel
    and every at in 1..tanks.size {
      tanks[at].arrival == tanks[at - 1].departure - burn_to(voyage, at)
    }
    and every at, level in tanks { level.departure == refueled(voyage, at, level.arrival) }
}

pub spec fn is_within_the_tanks(voyage: Voyage, tanks: [Tanks]) -> Bool {
  tanks.size == voyage.calls.size and every level in tanks {
    0 <= level.arrival <= level.departure <= voyage.vessel.tank_tons
  }
}

// Fuel is never pumped ashore, and she takes no more than her tanks have room for.
pub spec fn refueled(voyage: Voyage, call: Int, arrival: Int) -> Int {
  wanted = match voyage.calls[call].refuel {
    :no_fuel => arrival
    :just_enough => needed_leaving(voyage, call)
    :fill_tanks => voyage.vessel.tank_tons
  }

  arrival + max(0, min(wanted - arrival, voyage.vessel.tank_tons - arrival))
}

// The fuel that takes her from this call to the next fuel stop, or the end, with just the reserve.
pub spec fn needed_leaving(voyage: Voyage, call: Int) -> Int {
  decreases voyage.calls.size - call
  claim result >= voyage.reserve

  next = call + 1
  if not (0 < next < voyage.calls.size) { return voyage.reserve }
  has_fuel = voyage.calls[next].refuel != :no_fuel
  burn_to(voyage, next) + (if has_fuel { voyage.reserve } else { needed_leaving(voyage, next) })
}

fn after_refueling(voyage: Voyage, call: Int, arrival: Int) -> Int {
  require 0 <= call < voyage.calls.size
  claim never panics
  claim result == refueled(voyage, call, arrival)

  tank_tons = voyage.vessel.tank_tons
  match voyage.calls[call].refuel {
    :no_fuel => arrival
    :just_enough => max(arrival, min(tank_tons, voyage.reserve + burn_to_next_fuel(voyage, call)))
    :fill_tanks => max(arrival, tank_tons)
  }
}

// What she burns from this call to the next that has fuel, or else to the end of the voyage.
fn burn_to_next_fuel(voyage: Voyage, call: Int) -> Int {
  require 0 <= call < voyage.calls.size
  claim never panics
  claim result <= voyage.calls.size * burn_bound
  claim voyage.reserve + result == needed_leaving(voyage, call)

  var burned = 0
  for next in call + 1..voyage.calls.size {
    // What's burned so far and what's needed from there make up all that she needs.
    invariant burned + needed_leaving(voyage, next - 1) == needed_leaving(voyage, call)
    invariant 0 <= burned <= next * burn_bound

    burned += burn_to(voyage, next)
    if voyage.calls[next].refuel != :no_fuel { break }
  }

  burned
}

// The fuel aboard beyond what would get her to the next fuel stop, or the end, with the reserve.
pub fn spare_at(voyage: Voyage, tanks: [Tanks], stage: Stage) -> Int {
  claim result == beyond_need(voyage, tanks, stage)

  is_about_to_refuel =
    not stage.is_refueled(voyage) and voyage.calls[stage.call()].refuel != :no_fuel
  to_burn = if is_about_to_refuel { 0 } else { burn_to_next_fuel(voyage, stage.call()) }
  stage.fuel(voyage, tanks) - to_burn - voyage.reserve
}

// On arriving at a fuel stop she needs only the reserve.
pub spec fn beyond_need(voyage: Voyage, tanks: [Tanks], stage: Stage) -> Int {
  (call, level) = (stage.call(), tanks[stage.call()])
  if stage.is_refueled(voyage) { return level.departure - needed_leaving(voyage, call) }
  has_fuel = voyage.calls[call].refuel != :no_fuel
  level.arrival - (if has_fuel { voyage.reserve } else { needed_leaving(voyage, call) })
}

// What the operator would lose by a wrong "just enough": it leaves her short only if her tanks were
// full, and if it takes any fuel, she has none to spare by the next fuel stop, or the end.
pub proof fn just_enough_is_just_enough(voyage: Voyage, tanks: [Tanks], from: Int, to: Int) {
  require is_plan(voyage, tanks) and 0 <= from < to < tanks.size
  require voyage.calls[from].refuel == :just_enough
  require every between in from + 1..to { voyage.calls[between].refuel == :no_fuel }

  spec is_next_stop = to == tanks.size - 1 or voyage.calls[to].refuel != :no_fuel
  claim tanks[to].arrival >= voyage.reserve or tanks[from].departure >= voyage.vessel.tank_tons
  claim if is_next_stop and tanks[from].departure > tanks[from].arrival {
    tanks[to].arrival <= voyage.reserve
  }

  spare_lasts(voyage, tanks, from, to - 1)
}

proof fn spare_lasts(voyage: Voyage, tanks: [Tanks], from: Int, to: Int) {
  require is_plan(voyage, tanks) and 0 <= from <= to < tanks.size
  require every between in from + 1..to + 1 { voyage.calls[between].refuel == :no_fuel }
  claim tanks[to].departure - needed_leaving(voyage, to)
    == tanks[from].departure - needed_leaving(voyage, from)

  if to > from { spare_lasts(voyage, tanks, from, to - 1) }
}

// "Fuel first" changes when a call's fuel comes aboard, and never how much.
pub proof fn fuel_first_changes_no_tons(voyage: Voyage, other: Voyage, call: Int) {
  require differ_only_in_fuel_first(voyage, other) and 0 <= call < voyage.calls.size
  claim plan(voyage)[call] == plan(other)[call]

  if call > 0 { fuel_first_changes_no_tons(voyage, other, call - 1) }
  needs_the_same(voyage, other, call)
}

pub spec fn differ_only_in_fuel_first(voyage: Voyage, other: Voyage) -> Bool {
  identical(other, Voyage { ..voyage, calls: other.calls })
    and other.calls.size == voyage.calls.size
    and every at, call in voyage.calls {
      Call { ..other.calls[at], is_fuel_first: call.is_fuel_first } == call
    }
}

proof fn needs_the_same(voyage: Voyage, other: Voyage, call: Int) {
  require differ_only_in_fuel_first(voyage, other) and 0 <= call < voyage.calls.size
  decreases voyage.calls.size - call
  claim burn_to(voyage, call) == burn_to(other, call)
  claim needed_leaving(voyage, call) == needed_leaving(other, call)

  if call + 1 < voyage.calls.size { needs_the_same(voyage, other, call + 1) }
}
