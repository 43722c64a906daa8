// What an offer promises the operator. None of this runs: `offer.fit` claims it, for every voyage.
import ./fuel { Tanks }
import ./holds
import ./lightest
import ./limits { Cause, Stage }
import ./offer { Condition, Offer, Refusal }
import ./parcels
import ./shares { Handling }
import ./split
import ./terms
import ./vessels { floats_within }
import ./voyage { Voyage }

// At every stage of every call, no hold is overfilled, she's within her load line, and she has
// the entered clearance under her keel.
pub spec fn fits_everywhere(voyage: Voyage, offer: Offer) -> Bool {
  offer.conditions.size == voyage.stages() and every index, condition in offer.conditions {
    describes(voyage, offer.tanks, offer.handled, Stage { index }, condition)
      and is_afloat(voyage, Stage { index }, condition)
  }
}

pub spec fn is_afloat(voyage: Voyage, stage: Stage, condition: Condition) -> Bool {
  condition.draft_cm + voyage.clearance.units <= voyage.depth_at(stage.call()).units
    and limits.keeps_load_line(voyage, condition.cargo + condition.fuel)
}

// A condition has all the cargo and fuel that's aboard, and the least draft that floats them.
pub spec fn describes(
  voyage: Voyage,
  tanks: [Tanks],
  handled: [Handling],
  stage: Stage,
  condition: Condition,
) -> Bool {
  (tons, water) = (condition.cargo + condition.fuel, voyage.water_at(stage.call()))
  condition.cargo == stage.cargo(handled)
    and condition.fuel == stage.fuel(voyage, tanks)
    and holds.is_stowed(voyage.holds(), voyage.stowage(), condition.cargo, condition.stowed)
    and floats_within(voyage.vessel, tons, water, condition.draft_cm)
    and not floats_within(voyage.vessel, tons, water, condition.draft_cm - 1)
}

// The claims and the code both find the figures through Voyage's methods. This says that an offer
// keeps to those that were entered for its own ports, ship and cargo.
pub proof fn keeps_to_the_entered_figures(voyage: Voyage, offer: Offer, index: Size) {
  require fits_everywhere(voyage, offer) and index < offer.conditions.size

  spec (figures, vessel) = (voyage.figures, voyage.vessel)
  spec (port, aboard) = (voyage.calls[index / 3].port, offer.conditions[index])
  spec deepest = figures.depth(port).units - voyage.clearance.units
  spec her_holds = holds.of(vessel, figures.closed_holds(vessel))
  claim floats_within(vessel, aboard.cargo + aboard.fuel, figures.water(port), deepest)
  claim holds.is_stowed(her_holds, figures.stowage(voyage.cargo), aboard.cargo, aboard.stowed)
}

// Early fuel could put her aground while all the cargo that she came with is still aboard. This
// says that it doesn't, without relying on what a Stage means.
pub proof fn floats_with_early_fuel(voyage: Voyage, offer: Offer, call: Size) {
  require fits_everywhere(voyage, offer) and keeps_the_reserve(voyage, offer)
  require call < voyage.calls.size and call < offer.handled.size
  require voyage.calls[call].is_fuel_first and voyage.calls[call].work != :no_cargo

  spec tons = offer.handled[call].arrival + offer.tanks[call].departure
  spec deepest = voyage.depth_at(call).units - voyage.clearance.units
  claim floats_within(voyage.vessel, tons, voyage.water_at(call), deepest)
  claim limits.keeps_load_line(voyage, tons)

  (stage, level) = (Stage.halfway(call), offer.tanks[call])
  condition = offer.conditions[stage.index]
  prove describes(voyage, offer.tanks, offer.handled, stage, condition)
  prove is_afloat(voyage, stage, condition)
  prove condition.cargo + condition.fuel == tons
}

// At a call that doesn't have its fuel first, she meets just the limits that she met on arrival, so
// the load is never set at halfway.
pub proof fn late_fuel_adds_no_limit(voyage: Voyage, offer: Offer, call: Size, load: Size) {
  require call < voyage.calls.size and not voyage.calls[call].refuels_first()
  require offer.tanks.size == voyage.calls.size
  require is_the_greatest(voyage, offer) and names_the_first_limit(voyage, offer)

  spec (tanks, arriving, halfway) = (offer.tanks, Stage.arriving(call), Stage.halfway(call))
  claim limits.carried(voyage, tanks, halfway, load)
    == limits.carried(voyage, tanks, arriving, load)
  claim offer.cause.stage() != halfway

  if offer.cause.stage() == halfway {
    holds.room_is_bounded(voyage.holds(), voyage.stowage())
    limits.repeats_its_limits(voyage, tanks, halfway.index, offer.load + 1)
    prove not limits.respects(voyage, tanks, offer.cause, offer.load + 1)
  }
}

// Every ton that's loaded is discharged, and the ports divide the load as their shares or tons say.
pub spec fn delivers_the_cargo(voyage: Voyage, load: Int, handled: [Handling]) -> Bool {
  shares.is_balanced(voyage.calls, load, handled) and match voyage.division {
    :by_shares => shares.follows_shares(voyage.calls, load, handled)
      and shares.is_fair(voyage.calls, load, handled)
    :by_tons => parcels.are_kept(voyage.calls, handled)
  }
}

pub spec fn keeps_to_the_order(voyage: Voyage, load: Int) -> Bool {
  if voyage.order is some(tons) {
    -tons * voyage.more_or_less <= 100 * (load - tons) <= tons * voyage.more_or_less
  }
}

pub spec fn leaves_closed_holds_empty(voyage: Voyage, offer: Offer) -> Bool {
  every condition in offer.conditions {
    every at, tons in condition.stowed { tons == 0 or not voyage.closed_holds().has(at + 1) }
  }
}

pub spec fn keeps_the_reserve(voyage: Voyage, offer: Offer) -> Bool {
  fuel.is_plan(voyage, offer.tanks) and every level in offer.tanks {
    voyage.reserve <= level.arrival <= level.departure <= voyage.vessel.tank_tons
  }
}

// Any larger load would break the very limit that the offer names.
pub spec fn is_the_greatest(voyage: Voyage, offer: Offer) -> Bool {
  offer.load >= 1 and every load: Size {
    limits.respects(voyage, offer.tanks, offer.cause, load) == (load <= offer.load)
  }
}

// By tons, no other split of the load that fits has more cargo aboard at any point.
pub spec fn takes_the_fullest_split(voyage: Voyage, offer: Offer) -> Bool {
  voyage.division == :by_shares
    or split.is_the_fullest(voyage, offer.tanks, offer.load, offer.handled)
}

// The operator would lose cargo if some split by tons would do, and the page offered less, or
// nothing.
pub proof fn no_split_does_better(voyage: Voyage, load: Size, handled: [Handling]) {
  require would_do(voyage, fuel.plan(voyage), load, handled)
  claim offer.fit(voyage) is :offered(made) and made.load >= load

  tanks = fuel.plan(voyage)
  match offer.fit(voyage) {
    :offered(made) => keeps_every_limit(voyage, tanks, load, handled, made.cause)
    :refused(refusal) => is_no_fault(voyage, tanks, load, handled, refusal)
  }
}

proof fn keeps_every_limit(
  voyage: Voyage,
  tanks: [Tanks],
  load: Size,
  handled: [Handling],
  cause: Cause,
) {
  require would_do(voyage, tanks, load, handled) and limits.comes_before(cause, voyage.stages())
  claim limits.respects(voyage, tanks, cause, load)

  lightest.no_split_is_lighter(voyage.calls, load, handled, 0)
  if cause.stage() is some(stage) {
    lightest.no_split_is_lighter(voyage.calls, load, handled, stage.calls_done())
    prove split.bears(voyage, tanks, stage, stage.cargo(handled))
  }
}

proof fn is_no_fault(
  voyage: Voyage,
  tanks: [Tanks],
  load: Size,
  handled: [Handling],
  refusal: Refusal,
) {
  require would_do(voyage, tanks, load, handled)
  claim not has_the_fault(voyage, tanks, refusal)

  if not has_the_fault(voyage, tanks, refusal) { return }
  lightest.no_split_is_lighter(voyage.calls, load, handled, 0)
  shares.loads_come_first(voyage.calls, 0)
  match refusal {
    :early_discharge(call) => shares.loads_come_first(voyage.calls, call + 1)
    :no_room(cause) => keeps_every_limit(voyage, tanks, load, handled, cause)
    :falls_short(_, limit) => keeps_every_limit(voyage, tanks, load, handled, limit.cause)
    :overloaded(overload) => if overload.cause.stage() is some(stage) {
      lightest.no_split_is_lighter(voyage.calls, load, handled, stage.calls_done())
      prove stage.cargo(handled) == lightest.aboard_after(handled, stage.calls_done())
      prove split.bears(voyage, tanks, stage, stage.cargo(handled))
    }
    else => {}
  }
}

// Whether this split by tons keeps to everything: the route, the fuel, the order, the holds, each
// call's tons, the load line and every depth.
pub spec fn would_do(voyage: Voyage, tanks: [Tanks], load: Int, handled: [Handling]) -> Bool {
  voyage.division == :by_tons
    and shares.is_in_order(voyage.calls)
    and fuel.is_plan(voyage, tanks)
    and (every level in tanks { voyage.reserve <= level.arrival <= voyage.vessel.tank_tons })
    and 1 <= load <= holds.room_in(voyage.holds(), voyage.stowage())
    and keeps_to_the_order(voyage, load)
    and split.fits(voyage, tanks, load, handled)
}

// A tie goes to the limit that comes first, so those before the one that's named allow a ton more.
pub spec fn names_the_first_limit(voyage: Voyage, offer: Offer) -> Bool {
  limits.comes_before(offer.cause, voyage.stages())
    and limits.is_first_met(voyage, offer.tanks, offer.cause, offer.load)
}

// A voyage is only refused for a fault that it really has. An early discharge or a shortage of fuel
// is named where it first happens.
pub spec fn has_the_fault(voyage: Voyage, tanks: [Tanks], refusal: Refusal) -> Bool {
  calls = voyage.calls
  match refusal {
    :nothing_loaded => every call in calls { call.work != :load }
    :nothing_discharged => every call in calls { call.work != :discharge }
    :early_discharge(call) => shares.is_first_early_discharge(calls, call)
    :tanks_overfull => voyage.starting_fuel > voyage.vessel.tank_tons
    :below_reserve(call, tons) => 0 <= call < calls.size
      and tons == tanks[call].arrival
      and tons < voyage.reserve
      and every earlier in 0..call { tanks[earlier].arrival >= voyage.reserve }
    :no_room(:holds) => has_every_hold_closed(voyage)
    :no_room(cause) => limits.comes_before(cause, voyage.stages())
      and every load: Size { load == 0 or not limits.respects(voyage, tanks, cause, load) }
    :least_over_most(call) => voyage.division == :by_tons and parcels.is_first_contrary(calls, call)
    :overloaded(overload) =>
      voyage.division == :by_tons and split.is_first_overload(voyage, tanks, overload)
    :falls_short(need, limit) => 1 <= limit.tons < need.tons
      and terms.is_the_greatest_need(voyage, need)
      and limits.sets_the_load(voyage, tanks, limit, stages: voyage.stages())
      and limits.is_first_met(voyage, tanks, limit.cause, limit.tons)
  }
}

pub spec fn has_every_hold_closed(voyage: Voyage) -> Bool {
  every at, _ in voyage.holds() { voyage.closed_holds().has(at + 1) }
}
