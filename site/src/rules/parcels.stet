// What the calls' leasts and mosts add up to, when the cargo is divided by tons. A parcel is the
// cargo of one port.
import ./ports { Port }
import ./shares { Handling, has_work }
import ./voyage { Call, Work }

// Whether each call that loads or discharges moves from its least to its most.
pub spec fn are_kept(calls: [Call], handled: [Handling]) -> Bool {
  every at, handling in handled { is_kept(calls[at], handling.loaded + handling.discharged) }
}

pub spec fn is_kept(call: Call, moved: Int) -> Bool {
  call.work == :no_cargo or (call.at_least else 0) <= moved <= (call.at_most else moved)
}

pub spec fn total_least(calls: [Call], work: Work) -> Int {
  calls.sum(call => if call.work == work { call.at_least else 0 } else { 0 })
}

pub spec fn total_most(calls: [Call], work: Work) -> Int {
  calls.sum(call => if call.work == work { call.at_most else 0 } else { 0 })
}

pub spec fn have_mosts(calls: [Call], work: Work) -> Bool {
  every call in calls { call.work != work or call.at_most is not none }
}

// Whether the calls that do this work can move this much between them.
pub spec fn can_take(calls: [Call], work: Work, tons: Int) -> Bool {
  not have_mosts(calls, work) or tons <= total_most(calls, work)
}

pub fn leasts(calls: [Call], work: Work) -> Int {
  require calls.size <= Port.all.size
  claim never panics
  claim result == total_least(calls, work)
  claim 0 <= result <= 100_000 * calls.size

  calls.sum(call => if call.work == work { call.at_least else 0 } else { 0 })
}

// This is none if one of the calls that do this work has no most.
pub fn mosts(calls: [Call], work: Work) -> Int? {
  require calls.size <= Port.all.size
  claim never panics
  claim (result is none) == not have_mosts(calls, work)
  claim if result is some(tons) {
    tons == total_most(calls, work) and 0 <= tons <= 100_000 * calls.size
  }

  if calls.any(call => call.work == work and call.at_most is none) { return none }
  calls.sum(call => if call.work == work { call.at_most else 0 } else { 0 })
}

// The first call whose least is over its most.
pub fn least_over_most(calls: [Call]) -> Int? {
  claim if result is some(at) {
    is_first_contrary(calls, at)
  } else {
    every call in calls { not is_contrary(call) }
  }

  calls.find_where(
    call => call.work != :no_cargo and call.at_most is some(most) and (call.at_least else 0) > most
  )
}

pub spec fn is_contrary(call: Call) -> Bool { not is_kept(call, call.at_least else 0) }

pub spec fn is_first_contrary(calls: [Call], at: Int) -> Bool {
  0 <= at < calls.size
    and is_contrary(calls[at])
    and every earlier in calls[..at] { not is_contrary(earlier) }
}

// The calls whose parcels aren't aboard once this many are done.
pub fn ashore(calls: [Call], done: Int) -> List<Call> {
  calls[..done].filter(call => call.work == :discharge)
    + calls[done..].filter(call => call.work == :load)
}

// The most of the load that can be ashore then. That's none if all of any load can.
pub fn most_ashore(calls: [Call], done: Int) -> Int? {
  claim every load: Size {
    beyond_mosts(calls, done, load) == max(0, load - (result else load))
  }

  claim if result is some(tons) { 0 <= tons <= 100_000 * calls.size }

  (try mosts(calls[..done], :discharge)) + (try mosts(calls[done..], :load))
}

// The part of a load that's aboard then, even if every parcel that's ashore is at its most.
pub spec fn beyond_mosts(calls: [Call], done: Int, load: Int) -> Int {
  (behind, ahead) = (calls[..done], calls[done..])
  if not (have_mosts(behind, :discharge) and have_mosts(ahead, :load)) { return 0 }
  max(0, load - total_most(behind, :discharge) - total_most(ahead, :load))
}

// The leasts of the parcels that are aboard then. That's none if they all are.
pub fn leasts_aboard(calls: [Call], done: Int) -> Int? {
  claim (result is none) == are_all_aboard(calls, done)
  claim if result is some(tons) { tons == least_of_some(calls, done) }

  if has_work(calls[done..], :load) { return leasts(calls[..done], :load) }
  if has_work(calls[..done], :discharge) { return leasts(calls[done..], :discharge) }
  none
}

pub spec fn are_all_aboard(calls: [Call], done: Int) -> Bool {
  not has_work(calls[done..], :load) and not has_work(calls[..done], :discharge)
}

pub spec fn least_of_some(calls: [Call], done: Int) -> Int {
  if has_work(calls[done..], :load) {
    total_least(calls[..done], :load)
  } else {
    total_least(calls[done..], :discharge)
  }
}
