// Changes to the list of calls. Each finds its call by the port, and does nothing if it can't be
// made, so a control that's pressed twice does no harm.
import ./ports { Port }
import ./voyage { Call, Voyage, Work, is_route }

const same_coast_miles = 1_000

pub fn calls_at(voyage: Voyage, port: Port) -> Bool { voyage.calls.any(call => call.port == port) }

pub fn unused_ports(voyage: Voyage) -> List<Port> {
  Port.all.filter(port => not calls_at(voyage, port))
}

pub fn rearrange(edit voyage: Voyage, change: fn(edit List<Call>)) {
  claim identical(voyage, Voyage { ..old voyage, calls: voyage.calls })

  var calls: List<Call> = copy voyage.calls
  change(edit calls)
  if is_route(calls) { voyage.calls = calls }
}

pub fn change_call(edit voyage: Voyage, port: Port, change: fn(edit Call)) {
  claim identical(voyage, Voyage { ..old voyage, calls: voyage.calls })

  at = voyage.find_call(port) else return
  rearrange(edit voyage, calls => change(edit calls[at]))
}

pub fn remove(edit voyage: Voyage, port: Port) {
  claim identical(voyage, Voyage { ..old voyage, calls: voyage.calls })

  rearrange(edit voyage, calls => calls.retain(call => call.port != port))
}

pub fn swap(edit voyage: Voyage, port: Port, other: Port) {
  first = voyage.find_call(port) else return
  second = voyage.find_call(other) else return
  rearrange(edit voyage, calls => calls.swap(first, second))
}

// Adds a call where it makes the smallest detour, with the work that suits that place in the route.
pub fn add(edit voyage: Voyage, port: Port) {
  claim identical(voyage, Voyage { ..old voyage, calls: voyage.calls })

  at = best_place(voyage.calls, port)
  work = likely_work(voyage.calls, port, at)
  call = Call(port, work, refuel: if work == :discharge { :no_fuel } else { :just_enough })
  rearrange(edit voyage, calls => calls.insert(at, call))
}

// Adds a call for fuel alone, straight after another.
pub fn add_fuel_stop(edit voyage: Voyage, port: Port, after: Port) {
  at = voyage.find_call(after) else return
  rearrange(edit voyage, calls => calls.insert(at + 1, Call(port, :no_cargo, refuel: :just_enough)))
}

fn best_place(calls: [Call], port: Port) -> Int {
  var best = 0
  for at in 0..=calls.size {
    if detour(calls, port, at) < detour(calls, port, best) { best = at }
  }

  best
}

fn detour(calls: [Call], port: Port, at: Int) -> Int {
  if at == 0 { return port.miles_to(calls[0].port) }
  before = calls[at - 1].port
  after = calls.get(at)?.port else return before.miles_to(port)
  before.miles_to(port) + port.miles_to(after) - before.miles_to(after)
}

fn likely_work(calls: [Call], port: Port, at: Int) -> Work {
  if at == 0 or calls[at..].any(call => call.work == :load) { return :load }
  if at == calls.size or calls[..at].any(call => call.work == :discharge) { return :discharge }

  // On the crossing, a port on the same coast as its neighbor shares its work.
  neighbor = calls[at - 1..at + 1].first_where(call => call.port.miles_to(port) <= same_coast_miles)
  neighbor?.work else :no_cargo
}
