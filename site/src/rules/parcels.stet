// What the calls' leasts and mosts add up to, when the cargo is divided by tons. A parcel is the
// cargo of one port.
import ./shares { Handling }
import ./voyage { Call, Work }

// Whether each call that loads or discharges moves from its least to its most.
pub spec fn are_kept(calls: [Call], handled: [Handling]) -> Bool {
  every at, handling in handled { is_kept(calls[at], handling.loaded + handling.discharged) }
}

pub spec fn is_kept(call: Call, moved: Int) -> Bool {
  call.work == :no_cargo or (call.at_least else 0) <= moved <= (call.at_most else moved)
}

pub fn leasts(calls: [Call], work: Work) -> Int {
  calls.sum(call => if call.work == work { call.at_least else 0 } else { 0 })
}

// This is none if one of the calls that do this work has no most.
pub fn mosts(calls: [Call], work: Work) -> Int? {
  if calls.any(call => call.work == work and call.at_most is none) { return none }
  calls.sum(call => if call.work == work { call.at_most else 0 } else { 0 })
}

// The first call whose least is over its most.
pub fn least_over_most(calls: [Call]) -> Int? { calls.find_where(is_contrary) }

pub fn is_contrary(call: Call) -> Bool {
  call.work != :no_cargo and call.at_most is some(most) and (call.at_least else 0) > most
}

// The calls whose parcels aren't aboard once this many are done.
pub fn ashore(calls: [Call], done: Int) -> List<Call> {
  calls[..done].filter(call => call.work == :discharge)
    + calls[done..].filter(call => call.work == :load)
}

// The most of the load that can be ashore then. That's none if all of any load can.
pub fn most_ashore(calls: [Call], done: Int) -> Int? {
  (try mosts(calls[..done], :discharge)) + (try mosts(calls[done..], :load))
}

// The leasts of the parcels that are aboard then. That's none if they all are.
pub fn leasts_aboard(calls: [Call], done: Int) -> Int? {
  if calls[done..].any(call => call.work == :load) { return leasts(calls[..done], :load) }
  if calls[..done].any(call => call.work == :discharge) { return leasts(calls[done..], :discharge) }
  none
}
