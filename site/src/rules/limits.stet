// Each thing that could limit the load, and the greatest load that it allows by itself.
import ./fuel { Tanks }
import ./holds
import ./parcels
import ./shares { Handling }
import ./terms { Term }
import ./vessels { floats_within }
import ./voyage { Voyage }

// The ship is weighed three times at each call: as she arrives, at halfway, and as she leaves. At
// halfway any early fuel is aboard and no cargo has moved, so without "Fuel first" she's as she
// arrived. At sea she only gets lighter.
pub data Stage { index: Size }

pub fn Stage.arriving(call: Int) -> Stage { Stage { index: 3 * call } }
pub fn Stage.halfway(call: Int) -> Stage { Stage { index: 3 * call + 1 } }
pub fn Stage.leaving(call: Int) -> Stage { Stage { index: 3 * call + 2 } }

pub fn Stage.all_at(call: Int) -> [Stage; 3] {
  [Stage.arriving(call), Stage.halfway(call), Stage.leaving(call)]
}

// How many stages this many calls have.
pub fn Stage.count(calls: Int) -> Int { 3 * calls }

pub fn Stage.call(self) -> Size { @index / 3 }
pub fn Stage.is_arrival(self) -> Bool { @index % 3 == 0 }
pub fn Stage.is_halfway(self) -> Bool { @index % 3 == 1 }
pub fn Stage.is_departure(self) -> Bool { @index % 3 == 2 }
pub fn Stage.calls_done(self) -> Size { (@index + 1) / 3 }

// Whether this call's fuel has come aboard, if she takes any.
pub fn Stage.is_refueled(self, voyage: Voyage) -> Bool {
  @is_departure() or (@is_halfway() and voyage.calls[@call()].refuels_first())
}

// Whether she's just as she was at the stage before, and needn't be weighed again.
pub fn Stage.is_repeat(self, voyage: Voyage) -> Bool { @is_halfway() and not @is_refueled(voyage) }

pub fn Stage.calls_refueled(self, voyage: Voyage) -> Size {
  if @is_refueled(voyage) { @call() + 1 } else { @call() }
}

pub fn Stage.fuel(self, voyage: Voyage, tanks: [Tanks]) -> Int {
  if @is_refueled(voyage) { tanks[@call()].departure } else { tanks[@call()].arrival }
}

pub fn Stage.cargo(self, handled: [Handling]) -> Int {
  if @is_departure() { handled[@call()].departure } else { handled[@call()].arrival }
}

// The other claims use a Stage's methods, so this says what those have to mean.
pub proof fn stages_follow_the_calls(
  voyage: Voyage,
  call: u8,
  tanks: [Tanks],
  handled: [Handling],
) {
  require call < voyage.calls.size and call < tanks.size and call < handled.size

  spec (arriving, halfway, leaving) =
    (Stage.arriving(call), Stage.halfway(call), Stage.leaving(call))
  claim arriving.is_arrival() and arriving.call() == call and arriving.calls_done() == call
  claim not halfway.is_arrival() and halfway.call() == call and halfway.calls_done() == call
  claim not leaving.is_arrival() and leaving.call() == call and leaving.calls_done() == call + 1
  claim every stage: Stage {
    (stage.call() == call) == Stage.all_at(call).has(stage)
      and (stage.call() < call) == (stage.index < Stage.count(call))
  }

  claim tanks[call]
    == Tanks { arrival: arriving.fuel(voyage, tanks), departure: leaving.fuel(voyage, tanks) }

  spec chosen = voyage.calls[call]
  spec is_first = chosen.is_fuel_first and chosen.work != :no_cargo and chosen.refuel != :no_fuel
  claim halfway.fuel(voyage, tanks)
    == (if is_first { tanks[call].departure } else { tanks[call].arrival })
  claim arriving.calls_refueled(voyage) == call and leaving.calls_refueled(voyage) == call + 1
  claim halfway.calls_refueled(voyage) == (if is_first { call + 1 } else { call })
  claim arriving.cargo(handled) == handled[call].arrival
    and halfway.cargo(handled) == handled[call].arrival
    and leaving.cargo(handled) == handled[call].departure
}

pub type Cause = term(Term) | holds | load_line(Stage) | depth(Stage)
pub data Limit { cause: Cause, tons: Int }

pub fn Cause.stage(self) -> Stage? {
  match self {
    :term(_) | :holds => none
    :load_line(stage) | :depth(stage) => stage
  }
}

// Whether a load keeps to one limit, in terms of room and water and not of how a limit is found.
pub spec fn respects(voyage: Voyage, tanks: [Tanks], cause: Cause, load: Int) -> Bool {
  match cause {
    :term(term) => terms.has_room(voyage, term, load)
    :holds => load <= holds.room_in(voyage.holds(), voyage.stowage())
    :load_line(stage) => keeps_load_line(voyage, carried(voyage, tanks, stage, load))
    :depth(stage) => keeps_depth(voyage, stage, carried(voyage, tanks, stage, load))
  }
}

// The fuel, and the part of this load that has to be aboard. By tons, that's what can't be ashore.
pub spec fn carried(voyage: Voyage, tanks: [Tanks], stage: Stage, load: Int) -> Int {
  (calls, done) = (voyage.calls, stage.calls_done())
  cargo = match voyage.division {
    :by_shares => shares.tons_aboard(calls, done, load)
    :by_tons => parcels.beyond_mosts(calls, done, load)
  }

  cargo + stage.fuel(voyage, tanks)
}

pub spec fn keeps_load_line(voyage: Voyage, tons: Int) -> Bool {
  floats_within(voyage.vessel, tons, :salt, voyage.vessel.hull().load_line_cm)
}

pub spec fn keeps_depth(voyage: Voyage, stage: Stage, tons: Int) -> Bool {
  (depth, water) = (voyage.depth_at(stage.call()), voyage.water_at(stage.call()))
  floats_within(voyage.vessel, tons, water, depth.units - voyage.clearance.units)
}

// The greatest load that this cause allows. That's none if it allows any, as a port does that she
// can always reach empty.
pub fn allowed_by(voyage: Voyage, tanks: [Tanks], cause: Cause) -> Int? {
  claim every load: Size {
    respects(voyage, tanks, cause, load) == (load <= (result else load))
  }

  match cause {
    :term(term) => terms.most(voyage, term)
    :holds => holds.capacity(voyage.holds(), voyage.stowage())
    :load_line(stage) => largest_load(voyage, tanks, stage, load_line_room(voyage, tanks, stage))
    :depth(stage) => largest_load(voyage, tanks, stage, depth_room(voyage, tanks, stage))
  }
}

// The cargo that the load line has room for, beside the fuel.
pub fn load_line_room(voyage: Voyage, tanks: [Tanks], stage: Stage) -> Int {
  claim every cargo: Int {
    (cargo <= result) == keeps_load_line(voyage, cargo + stage.fuel(voyage, tanks))
  }

  voyage.vessel.deadweight() - stage.fuel(voyage, tanks)
}

pub fn depth_room(voyage: Voyage, tanks: [Tanks], stage: Stage) -> Int {
  claim every cargo: Int {
    (cargo <= result) == keeps_depth(voyage, stage, cargo + stage.fuel(voyage, tanks))
  }

  (depth, water) = (voyage.depth_at(stage.call()), voyage.water_at(stage.call()))
  voyage.vessel.deadweight_at(depth.units - voyage.clearance.units, water)
    - stage.fuel(voyage, tanks)
}

fn largest_load(voyage: Voyage, tanks: [Tanks], stage: Stage, room: Int) -> Int? {
  require stage.call() < voyage.calls.size and stage.call() < tanks.size
  require shares.total(voyage.calls, :load) > 0 and room <= u32.max_value()
  claim never panics
  claim every load: Size {
    (carried(voyage, tanks, stage, load) - stage.fuel(voyage, tanks) <= room)
      == (load <= (result else load))
  }

  (calls, done) = (voyage.calls, stage.calls_done())
  match voyage.division {
    :by_shares => shares.aboard(calls, done).largest_load(room)
    :by_tons => if room < 0 { -1 } else { room + (try parcels.most_ashore(calls, done)) }
  }
}

// The limit that allows least. A tie goes to the terms, then to the holds, then to the earlier
// stage, and within a stage to the load line.
pub fn tightest(voyage: Voyage, tanks: [Tanks]) -> Limit {
  proved require shares.total(voyage.calls, :load) > 0 and fuel.is_within_the_tanks(voyage, tanks)
  claim never panics
  claim sets_the_load(voyage, tanks, result, stages: voyage.stages())
  claim is_first_met(voyage, tanks, result.cause, result.tons)

  var limit = tightest_anywhere(voyage, tanks)
  for index in 0..voyage.stages() {
    invariant sets_the_load(voyage, tanks, limit, stages: index)
    invariant is_first_met(voyage, tanks, limit.cause, limit.tons)

    if Stage { index }.is_repeat(voyage) {
      proof repeats_its_limits(voyage, tanks, index, limit.tons)
      continue
    }

    limit = tighter(voyage, tanks, limit, :load_line(Stage { index }))
    limit = tighter(voyage, tanks, limit, :depth(Stage { index }))
  }

  limit
}

pub proof fn repeats_its_limits(voyage: Voyage, tanks: [Tanks], index: Size, tons: Int) {
  require index < voyage.stages() and tanks.size == voyage.calls.size
  require Stage { index }.is_repeat(voyage) and all_allow(voyage, tanks, tons, stages: index)
  claim allows_up_to(voyage, tanks, :load_line(Stage { index }), tons)
  claim allows_up_to(voyage, tanks, :depth(Stage { index }), tons)

  prove allows_up_to(voyage, tanks, :load_line(Stage { index: index - 1 }), tons)
  prove allows_up_to(voyage, tanks, :depth(Stage { index: index - 1 }), tons)
}

// The tightest of the limits that belong to no stage.
fn tightest_anywhere(voyage: Voyage, tanks: [Tanks]) -> Limit {
  claim never panics
  claim sets_the_load(voyage, tanks, result, stages: 0)
  claim is_first_met(voyage, tanks, result.cause, result.tons)

  var limit = Limit { cause: :holds, tons: holds.capacity(voyage.holds(), voyage.stowage()) }
  limit = unless_as_tight(voyage, limit, :discharging_ports)
  limit = unless_as_tight(voyage, limit, :loading_ports)
  unless_as_tight(voyage, limit, :order)
}

fn unless_as_tight(voyage: Voyage, limit: Limit, term: Term) -> Limit {
  tons = terms.most(voyage, term) else return limit
  if tons <= limit.tons { Limit { cause: :term(term), tons } } else { limit }
}

fn tighter(voyage: Voyage, tanks: [Tanks], limit: Limit, cause: Cause) -> Limit {
  claim result == limit
    or (result.cause == cause and result.tons < limit.tons and is_exact(voyage, tanks, result))
  claim allows_up_to(voyage, tanks, cause, result.tons)

  tons = allowed_by(voyage, tanks, cause) else return limit
  if tons < limit.tons { Limit { cause, tons } } else { limit }
}

// Whether any more would break this limit, and no other stands in the way of that much.
pub spec fn sets_the_load(voyage: Voyage, tanks: [Tanks], limit: Limit, stages: Int) -> Bool {
  comes_before(limit.cause, stages)
    and is_exact(voyage, tanks, limit)
    and all_allow(voyage, tanks, limit.tons, stages)
}

// Whether every limit that would win a tie with this cause allows more than these tons.
pub spec fn is_first_met(voyage: Voyage, tanks: [Tanks], cause: Cause, tons: Int) -> Bool {
  match cause {
    :term(term) => every other: Term {
      Int(other) >= Int(term) or terms.has_room(voyage, other, tons + 1)
    }
    :holds => every term: Term { terms.has_room(voyage, term, tons + 1) }
    :load_line(stage) => all_allow(voyage, tanks, tons + 1, stages: stage.index)
    :depth(stage) => all_allow(voyage, tanks, tons + 1, stages: stage.index)
      and allows_up_to(voyage, tanks, :load_line(stage), tons + 1)
  }
}

// Whether the terms and the holds allow these tons, and so do both limits at each of the first
// stages.
pub spec fn all_allow(voyage: Voyage, tanks: [Tanks], tons: Int, stages: Int) -> Bool {
  (every term: Term { terms.has_room(voyage, term, tons) })
    and tons <= holds.room_in(voyage.holds(), voyage.stowage())
    and every index in 0..stages {
      allows_up_to(voyage, tanks, :load_line(Stage { index }), tons)
        and allows_up_to(voyage, tanks, :depth(Stage { index }), tons)
    }
}

pub spec fn comes_before(cause: Cause, stages: Int) -> Bool {
  match cause {
    :term(_) | :holds => true
    :load_line(stage) | :depth(stage) => stage.index < stages
  }
}

pub spec fn is_exact(voyage: Voyage, tanks: [Tanks], limit: Limit) -> Bool {
  every load: Size {
    respects(voyage, tanks, limit.cause, load) == (load <= limit.tons)
  }
}

pub spec fn allows_up_to(voyage: Voyage, tanks: [Tanks], cause: Cause, tons: Int) -> Bool {
  every load: Size { load > tons or respects(voyage, tanks, cause, load) }
}
