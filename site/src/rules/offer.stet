// The answer to a voyage: the greatest load that the ship can promise, or why there's none.
import ./fuel { Tanks }
import ./holds
import ./lightest
import ./limits { Cause, Limit, Stage }
import ./parcels
import ./paths
import ./promises
import ./shares { Handling }
import ./split { Overload }
import ./terms { Need, Term }
import ./voyage { Voyage }

// The ship at one stage. `stowed` has the tons in each hold.
pub data Condition { cargo: Int, fuel: Int, draft_cm: Int, stowed: List<Int> }

// `tanks` and `handled` have an item for each call, and `conditions` has one for each stage.
pub data Offer {
  load: Int,
  cause: Cause,
  tanks: List<Tanks>,
  handled: List<Handling>,
  conditions: List<Condition>,
}

pub type Refusal =
  | nothing_loaded
  | nothing_discharged
  | early_discharge(call: Int)
  | tanks_overfull
  | below_reserve(call: Int, fuel: Int)
  | no_room(Cause)
  | least_over_most(call: Int)
  | overloaded(Overload)
  | falls_short(need: Need, limit: Limit)

pub type Outcome = offered(Offer) | refused(Refusal)

pub fn Outcome.load(self) -> Int? {
  claim if self is :offered(offer) { result == offer.load } else { result is none }

  if self is :offered(offer) { offer.load } else { none }
}

// Where the limit is met. For a term or the holds, that's as soon as the whole load is aboard.
pub fn Offer.limiting_stage(self) -> Stage { @cause.stage() else @fullest_stage() }

// Whether she really takes fuel at this call before any cargo moves. `Call.is_fuel_first` only
// asks for that, and she may need none.
pub fn Offer.has_early_fuel(self, call: Int) -> Bool {
  @at(Stage.halfway(call)).fuel > @at(Stage.arriving(call)).fuel
}

// Whether she really moves cargo after that, too.
pub fn Offer.has_fuel_then_cargo(self, call: Int) -> Bool {
  @has_early_fuel(call) and @at(Stage.halfway(call)).cargo != @at(Stage.leaving(call)).cargo
}

pub fn Offer.at(self, stage: Stage) -> read Condition { @conditions[stage.index] }

pub fn Offer.fullest_stage(self) -> Stage {
  index = @conditions.find_where(it => it.cargo == @load) else panic("the load is never aboard")
  Stage { index }
}

// Where she's deepest at this call. A tie goes to her arrival, and then to her departure.
pub fn Offer.deepest_stage(self, call: Int) -> Stage {
  stages = [Stage.arriving(call), Stage.leaving(call), Stage.halfway(call)]
  stages.min_by(stage => -@at(stage).draft_cm) else panic("a call has stages")
}

pub fn fit(voyage: Voyage) -> Outcome {
  claim never panics
  claim terminates
  claim if result is :offered(offer) { promises.fits_everywhere(voyage, offer) }
  claim if result is :offered(offer) { promises.keeps_the_reserve(voyage, offer) }
  claim if result is :offered(offer) {
    promises.delivers_the_cargo(voyage, offer.load, offer.handled)
  }

  claim if result is :offered(offer) { promises.leaves_closed_holds_empty(voyage, offer) }
  claim if result is :offered(offer) { promises.keeps_to_the_order(voyage, offer.load) }
  claim if result is :offered(offer) { promises.is_the_greatest(voyage, offer) }
  claim if result is :offered(offer) { promises.takes_the_fullest_split(voyage, offer) }
  claim if result is :offered(offer) { promises.names_the_first_limit(voyage, offer) }
  claim if result is :refused(refusal) {
    promises.has_the_fault(voyage, fuel.plan(voyage), refusal)
  }

  tanks = fuel.plan(voyage)
  if route_fault(voyage) is some(fault) { return :refused(fault) }
  if fuel_fault(voyage, tanks) is some(fault) { return :refused(fault) }

  limit = limits.tightest(voyage, tanks)
  proof an_open_hold_has_room(voyage)
  if limit.tons < 1 { return :refused(:no_room(limit.cause)) }
  if parcel_fault(voyage, tanks) is some(fault) { return :refused(fault) }

  need = terms.greatest_need(voyage)
  if limit.tons < need.tons { return :refused(:falls_short(need, limit)) }

  // The holds bound the load, so dividing it among the ports can't overflow.
  proof holds.room_is_bounded(voyage.holds(), voyage.stowage())
  handled = divide(voyage, tanks, limit.tons)
  conditions = weigh_each_stage(voyage, tanks, handled)
  prove every index, condition in conditions {
    promises.is_afloat(voyage, Stage { index }, condition)
  } by {
    stays_afloat(voyage, tanks, handled, Stage { index }, condition)
  }

  :offered(Offer { load: limit.tons, cause: limit.cause, tanks, handled, conditions })
}

fn route_fault(voyage: Voyage) -> Refusal? {
  if shares.total(voyage.calls, :load) == 0 { return :nothing_loaded }
  if shares.total(voyage.calls, :discharge) == 0 { return :nothing_discharged }
  :early_discharge(try shares.early_discharge(voyage.calls))
}

fn fuel_fault(voyage: Voyage, tanks: [Tanks]) -> Refusal? {
  if voyage.starting_fuel > voyage.vessel.tank_tons { return :tanks_overfull }
  call = try tanks.find_where(level => level.arrival < voyage.reserve)
  :below_reserve(call, tanks[call].arrival)
}

fn parcel_fault(voyage: Voyage, tanks: [Tanks]) -> Refusal? {
  proved require fuel.is_within_the_tanks(voyage, tanks)
  claim never panics
  claim if result is some(fault) {
    promises.has_the_fault(voyage, tanks, fault)
  } else {
    has_no_parcel_fault(voyage, tanks)
  }

  if voyage.division == :by_shares { return none }
  if parcels.least_over_most(voyage.calls) is some(call) { return :least_over_most(call) }
  :overloaded(try split.first_overload(voyage, tanks))
}

spec fn has_no_parcel_fault(voyage: Voyage, tanks: [Tanks]) -> Bool {
  if voyage.division == :by_shares { return true }
  (every call in voyage.calls { not parcels.is_contrary(call) })
    and every index in 0..voyage.stages() { split.bears_the_leasts(voyage, tanks, Stage { index }) }
}

fn divide(voyage: Voyage, tanks: [Tanks], load: Size) -> List<Handling> {
  spec stages = voyage.stages()
  proved require shares.is_in_order(voyage.calls) and fuel.is_within_the_tanks(voyage, tanks)
  proved require load <= paths.tons_bound and limits.all_allow(voyage, tanks, load, stages)
  proved require has_no_parcel_fault(voyage, tanks)
    and every term: Term { terms.is_enough(voyage, term, load) }
  claim never panics
  claim promises.delivers_the_cargo(voyage, load, result) and shares.stays_within(load, result)
  claim every index in 0..stages {
    split.bears(voyage, tanks, Stage { index }, Stage { index }.cargo(result))
  }

  claim if voyage.division == :by_tons { split.is_the_fullest(voyage, tanks, load, result) }

  if voyage.division == :by_tons {
    prove every index in 0..stages {
      split.bears_the_lightest(voyage, tanks, load, Stage { index })
    } by {
      bears_the_lightest(voyage, tanks, load, Stage { index })
    }

    return split.handle(voyage, tanks, load)
  }

  handled = shares.handle(voyage.calls, load)
  prove every index in 0..stages {
    split.bears(voyage, tanks, Stage { index }, Stage { index }.cargo(handled))
  } by {
    bears_her_shares(voyage, tanks, handled, load, Stage { index })
  }

  handled
}

fn weigh_each_stage(voyage: Voyage, tanks: [Tanks], handled: [Handling]) -> List<Condition> {
  proved require fuel.is_within_the_tanks(voyage, tanks) and handled.size == voyage.calls.size
  proved require shares.stays_within(holds.room_in(voyage.holds(), voyage.stowage()), handled)
  claim never panics
  claim result.size == voyage.stages()
  claim every index, condition in result {
    promises.describes(voyage, tanks, handled, Stage { index }, condition)
  }

  var conditions = List<Condition>()
  for index in 0..voyage.stages() {
    stage = Stage { index }
    condition = if stage.is_repeat(voyage) {
      copy conditions[index - 1]
    } else {
      weigh(voyage, stage, stage.cargo(handled), stage.fuel(voyage, tanks))
    }

    conditions.push(condition)
  }

  conditions
}

pub fn weigh(voyage: Voyage, stage: Stage, cargo: Int, fuel_tons: Int) -> Condition {
  Condition {
    cargo,
    fuel: fuel_tons,
    draft_cm: voyage.vessel.draft_cm(cargo + fuel_tons, voyage.water_at(stage.call())),
    stowed: holds.stow(voyage.holds(), voyage.stowage(), cargo),
  }
}

proof fn an_open_hold_has_room(voyage: Voyage) {
  claim holds.room_in(voyage.holds(), voyage.stowage()) >= 1
    or promises.has_every_hold_closed(voyage)
}

proof fn stays_afloat(
  voyage: Voyage,
  tanks: [Tanks],
  handled: [Handling],
  stage: Stage,
  condition: Condition,
) {
  require stage.call() < voyage.calls.size
    and tanks.size == voyage.calls.size
    and handled.size == voyage.calls.size
  require split.bears(voyage, tanks, stage, stage.cargo(handled))
  require promises.describes(voyage, tanks, handled, stage, condition)
  claim promises.is_afloat(voyage, stage, condition)
}

// The limits were found from fractions of the load. This ties them to the tons that are handled.
proof fn bears_her_shares(
  voyage: Voyage,
  tanks: [Tanks],
  handled: [Handling],
  load: Size,
  stage: Stage,
) {
  require stage.call() < voyage.calls.size
    and tanks.size == voyage.calls.size
    and handled.size == voyage.calls.size
  require voyage.division == :by_shares and shares.follows_shares(voyage.calls, load, handled)
  require limits.allows_up_to(voyage, tanks, :load_line(stage), load)
  require limits.allows_up_to(voyage, tanks, :depth(stage), load)
  claim split.bears(voyage, tanks, stage, stage.cargo(handled))
}

// By tons, what has to be aboard is the leasts, or else what the mosts leave over.
proof fn bears_the_lightest(voyage: Voyage, tanks: [Tanks], load: Size, stage: Stage) {
  require stage.call() < voyage.calls.size and tanks.size == voyage.calls.size
  require voyage.division == :by_tons and lightest.can_divide(voyage.calls, load)
  require split.bears_the_leasts(voyage, tanks, stage)
  require limits.allows_up_to(voyage, tanks, :load_line(stage), load)
  require limits.allows_up_to(voyage, tanks, :depth(stage), load)
  claim split.bears_the_lightest(voyage, tanks, load, stage)
}
