// Which choices put spare fuel aboard, just where her weight limits the load or rules it out.
import ./fuel { Tanks }
import ./limits { Cause, Stage }
import ./offer { Outcome }
import ./parcels
import ./shares
import ./voyage { Voyage }

pub type Choice = starting_fuel | fill_at(call: Int)

// The tons of spare fuel that one choice put aboard. That's 0 for a fill of tanks that start full,
// which would make up any fuel that she started without.
pub data Blame { choice: Choice, tons: Int }

// The latest choice comes first. Fuel is never blamed for a term, or for the holds.
pub fn of(voyage: Voyage, outcome: Outcome) -> List<Blame> {
  spec planned = fuel.plan(voyage)
  claim match outcome {
    :offered(made) => answers_for(voyage, planned, made.cause, result)
    :refused(:overloaded(overload)) => answers_for(voyage, planned, overload.cause, result)
    :refused(:falls_short(_, limit)) => answers_for(voyage, planned, limit.cause, result)
    :refused(:no_room(:depth(stage))) if a_ton_would_pass(voyage, planned, stage) =>
      explains(voyage, planned, stage, result)
    else => result.is_empty()
  }

  tanks = fuel.plan(voyage)
  stage: Stage? = match outcome {
    :offered(made) => made.cause.stage()
    :refused(:overloaded(overload)) => overload.cause.stage()
    :refused(:falls_short(_, limit)) => limit.cause.stage()
    :refused(:no_room(:depth(at))) if is_kept_out_by_spare_fuel(voyage, tanks, at) => at
    else => none
  }

  trace_back(voyage, tanks, stage else return [])
}

fn is_kept_out_by_spare_fuel(voyage: Voyage, tanks: [Tanks], stage: Stage) -> Bool {
  cargo = match voyage.division {
    :by_shares => shares.aboard(voyage.calls, stage.calls_done()).tons(1)
    :by_tons => max(0, 1 - (parcels.most_ashore(voyage.calls, stage.calls_done()) else 1))
  }

  needed = stage.fuel(voyage, tanks) - fuel.spare_at(voyage, tanks, stage)
  draft = voyage.vessel.draft_cm(cargo + needed, voyage.water_at(stage.call()))
  draft + voyage.clearance.units <= voyage.depth_at(stage.call()).units
}

// Whether the port would be deep enough for a load of one ton, if she had no spare fuel.
pub spec fn a_ton_would_pass(voyage: Voyage, tanks: [Tanks], stage: Stage) -> Bool {
  tons = limits.carried(voyage, tanks, stage, load: 1) - fuel.beyond_need(voyage, tanks, stage)
  limits.keeps_depth(voyage, stage, tons)
}

pub spec fn answers_for(voyage: Voyage, tanks: [Tanks], cause: Cause, blamed: [Blame]) -> Bool {
  match cause {
    :term(_) | :holds => blamed.is_empty()
    :load_line(stage) | :depth(stage) => explains(voyage, tanks, stage, blamed)
  }
}

// Whether all the spare fuel is accounted for, and no choice is named twice or in error.
pub spec fn explains(voyage: Voyage, tanks: [Tanks], stage: Stage, blamed: [Blame]) -> Bool {
  blamed.sum(it => it.tons) == max(0, fuel.beyond_need(voyage, tanks, stage))
    and every blame in blamed { is_deserved(voyage, tanks, stage, blame) }
    and every blame in blamed {
      names_each_fill(voyage, stage, blamed, calls_done(blame.choice))
    }
    and every at in 1..blamed.size {
      calls_done(blamed[at].choice) < calls_done(blamed[at - 1].choice)
    }
}

// The spare fuel is the last that came aboard. So a choice answers for what's left of it once all
// the later fuel is taken off, and never for more than it brought.
pub spec fn is_deserved(voyage: Voyage, tanks: [Tanks], stage: Stage, blame: Blame) -> Bool {
  done = calls_done(blame.choice)
  if not (0 <= done <= stage.calls_refueled(voyage)) { return false }

  later = tanks[done..stage.calls_refueled(voyage)].sum(level => level.departure - level.arrival)
  left = fuel.beyond_need(voyage, tanks, stage) - later
  if left <= 0 { return false }

  match blame.choice {
    :starting_fuel => blame.tons == left and blame.tons <= voyage.starting_fuel - voyage.reserve
    :fill_at(call) => call >= 0
      and voyage.calls[call].refuel == :fill_tanks
      and blame.tons == min(left, tanks[call].departure - tanks[call].arrival)
  }
}

// Giving up a choice gains nothing if a later fill puts its fuel back, so those are named too.
pub spec fn names_each_fill(voyage: Voyage, stage: Stage, blamed: [Blame], from: Int) -> Bool {
  every call in from..stage.calls_refueled(voyage) {
    voyage.calls[call].refuel != :fill_tanks or any it in blamed { it.choice == :fill_at(call) }
  }
}

pub spec fn calls_done(choice: Choice) -> Int {
  if choice is :fill_at(call) { call + 1 } else { 0 }
}

fn trace_back(voyage: Voyage, tanks: [Tanks], stage: Stage) -> List<Blame> {
  require stage.call() < tanks.size
  claim if fuel.is_plan(voyage, tanks) { explains(voyage, tanks, stage, result) }

  spare = max(0, fuel.spare_at(voyage, tanks, stage))
  var blamed = List<Blame>(), left = spare
  for call in reverse 0..stage.calls_refueled(voyage) {
    invariant blamed.sum(it => it.tons) + left == spare
    invariant every blame in blamed { calls_done(blame.choice) > call }
    invariant left == 0 or names_each_fill(voyage, stage, blamed, call)

    invariant if fuel.is_plan(voyage, tanks) {
      left == max(
        0,
        spare
          - tanks[call..stage.calls_refueled(voyage)].sum(level => level.departure - level.arrival),
      )
        and left <= max(0, spare_after(voyage, tanks, call))
        and every blame in blamed { is_deserved(voyage, tanks, stage, blame) }
    }

    if left == 0 or voyage.calls[call].refuel != :fill_tanks { continue }
    tons = min(left, tanks[call].departure - tanks[call].arrival)
    blamed.push(Blame { choice: :fill_at(call), tons })
    left -= tons
  }

  if left > 0 { blamed.push(Blame { choice: :starting_fuel, tons: left }) }
  blamed
}

// The most that can be spare once this many calls are done.
spec fn spare_after(voyage: Voyage, tanks: [Tanks], done: Int) -> Int {
  if done == 0 { return voyage.starting_fuel - voyage.reserve }
  tanks[done - 1].departure - fuel.needed_leaving(voyage, done - 1)
}
