import ./examples { Example }
import ./model
import ./samples { wheat_voyage }
import ./voyage { Call }

fn advised(voyage: Voyage) -> List<(Change, Int)> {
  suggest(voyage).map(it => (it.change, it.load))
}

test "when the holds are full, no choice of fuel or port helps" {
  expect advised(Example.light_oats.voyage()) == [(Change.use_vessel(:long_harvest), 46_941)]
}

test "a shallow port is better called at after a deep one has lightened her" {
  planned = wheat_voyage([
    Call(:redcliff, :load, refuel: :just_enough),
    Call(:millers_reach, :discharge),
    Call(:tamsin_bay, :discharge),
  ])
  expect advised(planned)[0].0 == :swap(:millers_reach, :tamsin_bay)
}

test "a ship that's given too much fuel is offered less" {
  planned = Voyage { ..Example.light_oats.voyage(), starting_fuel: 900 }
  expect advised(planned).has((Change.start_with(100), 5_845))
}

test "a fuel stop isn't put off until the cargo has gone" {
  expect not suggest(Example.full_tanks.voyage()).any(it => it.change is :swap(_, _))
}

// The voyage that a change's words describe, with nothing else altered.
fn changed(take voyage: Voyage, change: Change) -> Voyage {
  ports = voyage.calls.map(call => call.port)
  var calls: List<Call> = copy voyage.calls
  match change {
    :refuel(port, choice) => calls[place_of(port, ports)].refuel = choice
    :stop_for_fuel(port, after) =>
      calls.insert(place_of(after, ports) + 1, Call(port, :no_cargo, refuel: :just_enough))
    :start_with(tons) => voyage.starting_fuel = tons
    :slow_to(knots) => voyage.knots = knots
    :open_holds(vessel) => voyage.figures.set_closed_holds(vessel, [])
    :deepen(port, depth) => voyage.figures.set_depth(port, depth)
    :swap(earlier, later) => calls.swap(place_of(earlier, ports), place_of(later, ports))
    :use_vessel(vessel) => voyage.vessel = vessel
    :divide_by_tons => voyage.division = :by_tons
  }

  Voyage { ..voyage, calls }
}

fn place_of(port: Port, ports: [Port]) -> Int {
  ports.find(port) else panic("she doesn't call there")
}

// Each kind of change that README.md says is tried.
fn kinds_of_change(voyage: Voyage) -> List<List<Change>> {
  unused = Port.all.filter(port => voyage.calls.all(call => call.port != port))
  var refuels = List<Change>(), depths = List<Change>(), swaps = List<Change>()
  var stops = List<Change>()
  for at, call in voyage.calls {
    if at > 0 {
      for port in unused {
        stop = Change.stop_for_fuel(port, voyage.calls[at - 1].port)
        if model.takes_fuel(changed(voyage, stop), at) { stops.push(stop) }
      }
    }

    for choice in Refuel.all { refuels.push(:refuel(call.port, choice)) }
    depth = voyage.figures.depth(call.port)
    if depth <= 24.70 { depths.push(:deepen(call.port, depth + 0.30)) }
    next = voyage.calls[at + 1..].first_where(later => later.work != :no_cargo) else continue
    if call.work != :no_cargo { swaps.push(:swap(call.port, next.port)) }
  }

  [
    refuels,
    depths,
    swaps,
    stops,
    Vessel.all.filter(vessel => vessel != voyage.vessel).map(vessel => Change.use_vessel(vessel)),
    [:start_with(voyage.reserve), :start_with(voyage.vessel.tank_tons)],
    [:slow_to(if voyage.knots < 11.0 { 9.0 } else { voyage.knots - 2.0 })],
    [:open_holds(voyage.vessel)],
    if voyage.division == :by_shares { [:divide_by_tons] } else { [] },
  ]
}

test "a suggestion makes just the change that it names" (seed: u32) {
  for planned in samples.voyages(seed, count: 4) {
    for it in suggest(planned) { expect it.voyage == changed(planned, it.change) }
  }
}

test "each kind of change that helps is suggested once, at its best and shortest" (seed: u32) {
  for planned in samples.voyages(seed, count: 4) {
    (suggested, load) = (suggest(planned), model.greatest_load(planned))
    var helpful = 0
    for kind in kinds_of_change(planned) {
      tried = kind.map(change => changed(planned, change))
      best = tried.map(model.greatest_load).max() else 0
      if best <= load { continue }

      shortest = tried.filter(it => model.greatest_load(it) == best).map(model.miles).min() else 0
      of_this_kind = suggested.filter(it => kind.has(it.change))
      expect of_this_kind.map(it => (it.load, model.miles(it.voyage))) == [(best, shortest)]
      helpful += 1
    }

    expect suggested.size == helpful
  }
}

// The load wins, and then the shorter voyage. A later leg or port has to do better to be taken.
fn best_fuel_stop(voyage: Voyage) -> Voyage? {
  var best: Voyage? = none
  var to_beat = (offer.fit(voyage).load() else 0, 0)
  for at in 1..voyage.calls.size {
    for port in Port.all {
      if voyage.calls.any(call => call.port == port) { continue }
      var calls: List<Call> = copy voyage.calls
      calls.insert(at, Call(port, :no_cargo, refuel: :just_enough))
      tried = Voyage { ..voyage, calls }
      score = (offer.fit(tried).load() else 0, -model.miles(tried))
      if score > to_beat and model.takes_fuel(tried, at) { (best, to_beat) = (some(tried), score) }
    }
  }

  best
}

fn suggested_fuel_stop(voyage: Voyage) -> Voyage? {
  suggest(voyage).first_where(it => it.voyage.calls.size > voyage.calls.size)?.voyage
}

test "the suggested fuel stop is the best that takes fuel, at any port on any leg" (seed: u32) {
  for planned in samples.voyages(seed, count: 10) {
    expect suggested_fuel_stop(planned) == best_fuel_stop(planned)
  }
}

// Two stops that are equally long hardly ever come up in the drawn voyages.
test "stops are tried leg by leg, and then in the menu's order, since the first wins a tie" {
  stops = fuel_stops(Example.full_tanks.voyage())
  expect stops.size == 14
  expect stops[..2] == [
    Change.stop_for_fuel(:amberly, :kestrel_sound),
    :stop_for_fuel(:port_sorrel, :kestrel_sound),
  ]
  expect stops[6..8] == [
    Change.stop_for_fuel(:millers_reach, :kestrel_sound),
    :stop_for_fuel(:amberly, :halfway_rock),
  ]
}
