// What an offer promises the operator. None of this runs: `offer.fit` claims it, for every voyage.
import ./fuel { Tanks }
import ./holds
import ./limits { Stage }
import ./offer { Condition, Offer, Refusal }
import ./parcels
import ./shares { Handling }
import ./split
import ./terms { Need, Term }
import ./vessels { floats_within }
import ./voyage { Voyage }

// On every arrival and departure, no hold is overfilled, she's within her load line, and she has
// the entered clearance under her keel.
pub spec fn fits_everywhere(voyage: Voyage, offer: Offer) -> Bool {
  offer.conditions.size == 2 * voyage.calls.size and every index, condition in offer.conditions {
    describes(voyage, offer.tanks, offer.handled, Stage { index }, condition)
      and is_afloat(voyage, Stage { index }, condition)
  }
}

pub spec fn is_afloat(voyage: Voyage, stage: Stage, condition: Condition) -> Bool {
  condition.draft_cm + voyage.clearance.units <= voyage.depth_at(stage.call()).units
    and limits.keeps_load_line(voyage, condition.cargo + condition.fuel)
}

// A condition has all the cargo and fuel that's aboard, and the least draft that floats them.
pub spec fn describes(
  voyage: Voyage,
  tanks: [Tanks],
  handled: [Handling],
  stage: Stage,
  condition: Condition,
) -> Bool {
  (tons, water) = (condition.cargo + condition.fuel, voyage.water_at(stage.call()))
  condition.cargo == stage.cargo(handled)
    and condition.fuel == stage.fuel(tanks)
    and holds.is_stowed(voyage.holds(), voyage.stowage(), condition.cargo, condition.stowed)
    and floats_within(voyage.vessel, tons, water, condition.draft_cm)
    and not floats_within(voyage.vessel, tons, water, condition.draft_cm - 1)
}

// The claims and the code both find the figures through Voyage's methods. This says that an offer
// keeps to those that were entered for its own ports, ship and cargo.
pub proof fn keeps_to_the_entered_figures(voyage: Voyage, offer: Offer, index: Size) {
  require fits_everywhere(voyage, offer) and index < offer.conditions.size

  spec (figures, vessel) = (voyage.figures, voyage.vessel)
  spec (port, aboard) = (voyage.calls[index / 2].port, offer.conditions[index])
  spec deepest = figures.depth(port).units - voyage.clearance.units
  spec her_holds = holds.of(vessel, figures.closed_holds(vessel))
  claim floats_within(vessel, aboard.cargo + aboard.fuel, figures.water(port), deepest)
  claim holds.is_stowed(her_holds, figures.stowage(voyage.cargo), aboard.cargo, aboard.stowed)
}

// Every ton that's loaded is discharged, and the ports divide the load as their shares or tons say.
pub spec fn delivers_the_cargo(voyage: Voyage, offer: Offer) -> Bool {
  shares.is_balanced(voyage.calls, offer.load, offer.handled) and match voyage.division {
    :by_shares => shares.follows_shares(voyage.calls, offer.load, offer.handled)
      and shares.is_fair(voyage.calls, offer.load, offer.handled)
    :by_tons => parcels.are_kept(voyage.calls, offer.handled)
  }
}

pub spec fn keeps_to_the_order(voyage: Voyage, load: Int) -> Bool {
  if voyage.order is some(tons) {
    -tons * voyage.more_or_less <= 100 * (load - tons) <= tons * voyage.more_or_less
  }
}

pub spec fn leaves_closed_holds_empty(voyage: Voyage, offer: Offer) -> Bool {
  every condition in offer.conditions {
    every at, tons in condition.stowed { tons == 0 or not voyage.closed_holds().has(at + 1) }
  }
}

pub spec fn keeps_the_reserve(voyage: Voyage, offer: Offer) -> Bool {
  fuel.is_plan(voyage, offer.tanks) and every level in offer.tanks {
    voyage.reserve <= level.arrival <= level.departure <= voyage.vessel.tank_tons
  }
}

// Any larger load would break the very limit that the offer names.
pub spec fn is_the_greatest(voyage: Voyage, offer: Offer) -> Bool {
  offer.load >= 1 and every load: Size {
    limits.respects(voyage, offer.tanks, offer.cause, load) == (load <= offer.load)
  }
}

// A tie goes to the limit that comes first, so those before the one that's named allow a ton more.
pub spec fn names_the_first_limit(voyage: Voyage, offer: Offer) -> Bool {
  limits.comes_before(offer.cause, 2 * voyage.calls.size)
    and limits.is_first_met(voyage, offer.tanks, offer.cause, offer.load)
}

// A voyage is only refused for a fault that it really has. An early discharge or a shortage of fuel
// is named where it first happens.
pub spec fn is_true(voyage: Voyage, tanks: [Tanks], refusal: Refusal) -> Bool {
  calls = voyage.calls
  match refusal {
    :nothing_loaded => every call in calls { call.work != :load }
    :nothing_discharged => every call in calls { call.work != :discharge }
    :early_discharge(call) => shares.is_first_early_discharge(calls, call)
    :tanks_overfull => voyage.starting_fuel > voyage.vessel.tank_tons
    :below_reserve(call, tons) => 0 <= call < calls.size
      and tons == tanks[call].arrival
      and tons < voyage.reserve
      and every earlier in 0..call { tanks[earlier].arrival >= voyage.reserve }
    :no_room(:holds) => has_every_hold_closed(voyage)
    :no_room(cause) => limits.comes_before(cause, 2 * calls.size)
      and every load: Size { load == 0 or not limits.respects(voyage, tanks, cause, load) }
    :least_over_most(call) => voyage.division == :by_tons
      and 0 <= call < calls.size
      and parcels.is_contrary(calls[call])
      and every earlier in calls[..call] { not parcels.is_contrary(earlier) }
    :overloaded(overload) =>
      voyage.division == :by_tons and split.is_first_overload(voyage, tanks, overload)
    :falls_short(need, limit) => 1 <= limit.tons < need.tons
      and is_the_greatest_need(voyage, need)
      and limits.sets_the_load(voyage, tanks, limit, stages: 2 * calls.size)
      and limits.is_first_met(voyage, tanks, limit.cause, limit.tons)
  }
}

// Whether these tons are enough for every term, and this is the first that a ton less would fail.
pub spec fn is_the_greatest_need(voyage: Voyage, need: Need) -> Bool {
  not terms.is_enough(voyage, need.term, need.tons - 1) and every term: Term {
    terms.is_enough(
      voyage,
      term,
      if Int(term) < Int(need.term) { need.tons - 1 } else { need.tons },
    )
  }
}

pub spec fn has_every_hold_closed(voyage: Voyage) -> Bool {
  every at, _ in voyage.holds() { voyage.closed_holds().has(at + 1) }
}
