// How much of the cargo is aboard at each point of a route. A voyage carries one cargo, which may
// be loaded at several ports and then discharged at several.
import ./voyage { Call, Work }

// A fraction of the whole load.
pub data Portion { part: Int, whole: Int } where 0 <= part <= whole and whole > 0

// This fraction of a load, rounded down to a ton.
pub fn Portion.tons(self, load: Size) -> Int { load * @part / @whole }

// The largest load whose portion fits in `room`. That's none if every load's does, and negative if
// there's no room even for nothing.
pub fn Portion.largest_load(self, room: Int) -> Int? {
  claim every load: Size {
    (load * @part / @whole <= room) == (load <= (result else load))
  }

  if room < 0 { return -1 }
  if @part == 0 { return none }
  ((room + 1) * @whole - 1) / @part
}

pub fn total(calls: [Call], work: Work) -> Int {
  claim never panics
  claim 0 <= result <= 100 * calls.size
  claim result == calls.filter(call => call.work == work).sum(call => call.share)

  calls.sum(call => if call.work == work { call.share } else { 0 })
}

pub fn has_work(calls: [Call], work: Work) -> Bool { calls.any(call => call.work == work) }

// Whether cargo is both loaded and discharged, and the loading is over before any is discharged.
pub spec fn is_in_order(calls: [Call]) -> Bool {
  total(calls, :load) > 0 and total(calls, :discharge) > 0 and every done in 0..=calls.size {
    total(calls[..done], :discharge) == 0 or total(calls[..done], :load) == total(calls, :load)
  }
}

// The first call that discharges while there's still cargo to load.
pub fn early_discharge(calls: [Call]) -> Int? {
  claim if result is some(at) { is_first_early_discharge(calls, at) }
  claim if result is none and total(calls, :load) > 0 and total(calls, :discharge) > 0 {
    is_in_order(calls)
  }

  claim if result is none {
    every at in 0..calls.size { not is_early_discharge(calls, at) }
  }

  for at in 0..calls.size {
    done = calls[..at + 1]
    prove total(calls, :load) == total(done, :load) + total(calls[at + 1..], :load)
    proof has_shares(calls[..at], :discharge)
    proof has_shares(calls[at + 1..], :load)
    if total(done, :discharge) > 0 and total(done, :load) != total(calls, :load) { return at }
  }

  none
}

pub spec fn is_early_discharge(calls: [Call], at: Int) -> Bool {
  calls[at].work == :discharge and any later in calls[at + 1..] { later.work == :load }
}

pub spec fn is_first_early_discharge(calls: [Call], at: Int) -> Bool {
  0 <= at < calls.size
    and is_early_discharge(calls, at)
    and every earlier in calls[..at] { earlier.work != :discharge }
}

// What's aboard once this many of the calls are done.
pub fn aboard(calls: [Call], done: Int) -> Portion {
  require 0 <= done <= calls.size and total(calls, :load) > 0
  claim every load: Size {
    load * result.part / result.whole == tons_aboard(calls, done, load)
  }

  discharged = total(calls[..done], :discharge)
  if discharged == 0 {
    return Portion { part: total(calls[..done], :load), whole: total(calls, :load) }
  }

  whole = total(calls, :discharge)
  Portion { part: whole - discharged, whole }
}

pub spec fn tons_aboard(calls: [Call], done: Int, load: Int) -> Int {
  if total(calls, :load) == 0 { return 0 }
  is_loading = total(calls[..done], :discharge) == 0
  if is_loading { loaded_by(calls, done, load) } else { undelivered(calls, done, load) }
}

// The tons of cargo that one call finds aboard, moves and leaves aboard.
pub data Handling { arrival: Int, loaded: Int, discharged: Int, departure: Int }

// Whether every ton of the load comes aboard at a loading port, stays aboard at sea, and goes
// ashore at a discharging port.
pub spec fn is_balanced(calls: [Call], load: Int, handled: [Handling]) -> Bool {
  handled.size == calls.size
    and handled.sum(it => it.loaded) == load
    and handled.sum(it => it.discharged) == load
    and every at, handling in handled {
      handling.arrival == (if at == 0 { 0 } else { handled[at - 1].departure })
        and does_its_work(calls[at].work, handling)
    }
}

pub spec fn does_its_work(work: Work, handling: Handling) -> Bool {
  handling.departure == handling.arrival + handling.loaded - handling.discharged
    and (handling.loaded == 0 or (work == :load and handling.loaded > 0))
    and (handling.discharged == 0 or (work == :discharge and handling.discharged > 0))
}

pub spec fn follows_shares(calls: [Call], load: Int, handled: [Handling]) -> Bool {
  every at, handling in handled {
    handling.arrival == tons_aboard(calls, at, load)
      and handling.departure == tons_aboard(calls, at + 1, load)
  }
}

// Whether each port moves its exact share of the load, give or take less than a ton.
pub spec fn is_fair(calls: [Call], load: Int, handled: [Handling]) -> Bool {
  every at, handling in handled {
    gets_its_share(calls, at, load, handling.loaded + handling.discharged)
  }
}

pub spec fn gets_its_share(calls: [Call], at: Int, load: Int, moved: Int) -> Bool {
  (call, parts) = (calls[at], total(calls, calls[at].work))
  call.work == :no_cargo or (moved - 1) * parts < load * call.share < (moved + 1) * parts
}

pub spec fn stays_within(tons: Int, handled: [Handling]) -> Bool {
  every handling in handled {
    0 <= handling.arrival <= tons and 0 <= handling.departure <= tons
  }
}

pub fn handle(calls: [Call], load: Size) -> List<Handling> {
  proved require is_in_order(calls)
  proved require calls.size <= u8.max_value() and load <= u32.max_value()
  claim never panics
  claim is_balanced(calls, load, result)
  claim follows_shares(calls, load, result)
  claim is_fair(calls, load, result)
  claim stays_within(load, result)

  var handled = List<Handling>()
  for at in 0..calls.size {
    invariant follows_shares(calls, load, handled)
    invariant is_fair(calls, load, handled)
    invariant stays_within(load, handled)
    invariant every done, handling in handled { does_its_work(calls[done].work, handling) }
    invariant handled.sum(it => it.loaded) == loaded_by(calls, at, load)
    invariant handled.sum(it => it.discharged) == load - undelivered(calls, at, load)

    proof one_call_balances(calls, at, load)
    proof is_loaded_less_discharged(calls, at, load)
    proof is_loaded_less_discharged(calls, at + 1, load)
    handled.push(handle_one(calls, at, load))
  }

  handled
}

fn handle_one(calls: [Call], at: Int, load: Size) -> Handling {
  handling_between(aboard(calls, at).tons(load), aboard(calls, at + 1).tons(load))
}

pub fn handling_between(arrival: Int, departure: Int) -> Handling {
  Handling {
    arrival,
    loaded: max(0, departure - arrival),
    discharged: max(0, arrival - departure),
    departure,
  }
}

spec fn loaded_by(calls: [Call], done: Int, load: Int) -> Int {
  load * total(calls[..done], :load) / total(calls, :load)
}

spec fn undelivered(calls: [Call], done: Int, load: Int) -> Int {
  load * (total(calls, :discharge) - total(calls[..done], :discharge)) / total(calls, :discharge)
}

pub proof fn is_loaded_less_discharged(calls: [Call], done: Int, load: Size) {
  require is_in_order(calls) and 0 <= done <= calls.size
  claim tons_aboard(calls, done, load)
    == loaded_by(calls, done, load) + undelivered(calls, done, load) - load
  claim 0 <= tons_aboard(calls, done, load) <= load
}

// What `is_in_order` means for the calls behind her and ahead of her.
pub proof fn loads_come_first(calls: [Call], done: Int) {
  require is_in_order(calls) and 0 <= done <= calls.size
  claim has_work(calls, :load) and has_work(calls, :discharge)
  claim not (has_work(calls[..done], :discharge) and has_work(calls[done..], :load))

  prove total(calls, :load) == total(calls[..done], :load) + total(calls[done..], :load)
}

proof fn has_shares(calls: [Call], work: Work) {
  claim (total(calls, work) > 0) == any call in calls { call.work == work }
}

proof fn one_call_balances(calls: [Call], at: Int, load: Size) {
  require is_in_order(calls) and 0 <= at < calls.size

  spec loaded = loaded_by(calls, at + 1, load) - loaded_by(calls, at, load)
  spec discharged = undelivered(calls, at, load) - undelivered(calls, at + 1, load)
  claim tons_aboard(calls, at + 1, load) == tons_aboard(calls, at, load) + loaded - discharged
  claim if calls[at].work == :load { loaded >= 0 } else { loaded == 0 }
  claim if calls[at].work == :discharge { discharged >= 0 } else { discharged == 0 }
  claim gets_its_share(calls, at, load, loaded + discharged)

  is_loaded_less_discharged(calls, at, load)
  is_loaded_less_discharged(calls, at + 1, load)

  (call, parts) = (calls[at], total(calls, calls[at].work))
  prove total(calls[..at + 1], call.work) == total(calls[..at], call.work) + call.share
  if call.work == :load {
    rounds_within_a_ton(load, total(calls[..at], :load), call.share, parts)
  } else if call.work == :discharge {
    rounds_within_a_ton(load, parts - total(calls[..at + 1], :discharge), call.share, parts)
  }
}

proof fn rounds_within_a_ton(load: Size, others: Int, share: Int, parts: Int) {
  require others >= 0 and share >= 0 and parts > 0

  spec moved = load * (others + share) / parts - load * others / parts
  claim (moved - 1) * parts < load * share < (moved + 1) * parts
}
