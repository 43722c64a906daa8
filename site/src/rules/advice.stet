// Single changes that would lift the load, or rescue a voyage that's refused. Nothing is estimated:
// each change is made to a copy of the voyage, which is then fitted afresh.
import ./cargoes { Cargo }
import ./figures { Figures }
import ./fuel
import ./offer
import ./ports { Depth, Port }
import ./routing
import ./vessels { Vessel }
import ./voyage { Call, FuelTons, Knots, Refuel, Voyage }

pub type Change =
  | refuel(Port, Refuel)
  | stop_for_fuel(port: Port, after: Port)
  | start_with(FuelTons)
  | slow_to(Knots)
  | open_holds(Vessel)
  | deepen(Port, Depth)
  | swap(earlier: Port, later: Port)
  | use_vessel(Vessel)
  | divide_by_tons

// `voyage` is the voyage with the change made, and `load` is what it offers.
pub data Suggestion { change: Change, voyage: Voyage, load: Int }

// One change of each kind is suggested at most. If two give the same load, they're listed in this
// order.
type Kind =
  | fuel_choice
  | fuel_stop
  | starting_fuel
  | speed
  | holds
  | depth
  | order_of_calls
  | vessel
  | division

// The best change of each kind that helps at all, with the greatest load first.
pub fn suggest(voyage: Voyage) -> List<Suggestion> {
  claim never panics
  claim every it in result { offer.fit(it.voyage).load() == it.load }
  claim every it in result { it.load > (offer.fit(voyage).load() else 0) }
  claim every it in result { alters_just(it.change, voyage.figures, it.voyage.figures) }
  claim every it in result { keeps_the_terms(voyage, it.voyage) }
  claim every it in result { stops_only_for_fuel(it) }
  claim every at in 1..result.size { result[at - 1].load >= result[at].load }
  claim misses_no_fuel_stop(voyage, result)

  load = offer.fit(voyage).load() else 0
  var found = List<Suggestion>()
  for done, kind in Kind.all {
    invariant if Kind.all[..done].has(:fuel_stop) { misses_no_fuel_stop(voyage, found) }

    best = best_of(voyage, candidates(voyage, kind)) else continue
    if best.load > load { found.push(best) }
  }

  found.sorted_by(it => -it.load)
}

// A change to a call that the voyage doesn't have does nothing.
pub fn apply(edit voyage: Voyage, change: Change) {
  claim never panics
  claim alters_just(change, old voyage.figures, voyage.figures)
  claim keeps_the_terms(old voyage, voyage)

  match change {
    :refuel(port, choice) => routing.change_call(edit voyage, port, call => call.refuel = choice)
    :stop_for_fuel(port, after) => routing.add_fuel_stop(edit voyage, port, after)
    :start_with(tons) => voyage.starting_fuel = tons
    :slow_to(knots) => voyage.knots = knots
    :open_holds(vessel) => voyage.figures.set_closed_holds(vessel, [])
    :deepen(port, depth) => voyage.figures.set_depth(port, depth)
    :swap(earlier, later) => routing.swap(edit voyage, earlier, later)
    :use_vessel(vessel) => voyage.vessel = vessel
    :divide_by_tons => voyage.division = :by_tons
  }
}

fn candidates(voyage: Voyage, kind: Kind) -> List<Change> {
  claim never panics
  claim if kind == :fuel_stop {
    every stop: Change { result.has(stop) == is_fuel_stop(voyage, stop) }
  }

  match kind {
    :fuel_choice =>
      voyage.calls.flat_map(call => Refuel.all.map(choice => Change.refuel(call.port, choice)))
    :fuel_stop => fuel_stops(voyage)
    :starting_fuel => [:start_with(voyage.reserve), :start_with(voyage.vessel.tank_tons)]
    :speed => [:slow_to(Knots.of(voyage.knots - 2.0) else 9.0)]
    :holds => [:open_holds(voyage.vessel)]
    :depth => voyage.calls.filter_map(call => deepening(voyage, call.port))
    :order_of_calls => swaps(voyage)
    :vessel => Vessel.all.map(vessel => Change.use_vessel(vessel))
    :division => [:divide_by_tons]
  }
}

// Every unused port on every leg. The first wins a tie, so they go by leg, and then as in the menu.
fn fuel_stops(voyage: Voyage) -> List<Change> {
  claim every stop: Change { result.has(stop) == is_fuel_stop(voyage, stop) }

  unused = routing.unused_ports(voyage)
  legs = voyage.calls[..voyage.calls.size - 1]
  stops = legs.flat_map(call => unused.map(port => Change.stop_for_fuel(port, call.port)))
  prove every port: Port {
    unused.has(port) == every call in voyage.calls { call.port != port }
  }

  prove every leg in 0..legs.size {
    every port in unused { stops.has(:stop_for_fuel(port, voyage.calls[leg].port)) }
  }

  prove every stop in stops { is_fuel_stop(voyage, stop) }
  stops
}

fn deepening(voyage: Voyage, port: Port) -> Change? {
  :deepen(port, try Depth.of(voyage.figures.depth(port) + 0.30))
}

// Each call that moves cargo, with the next that does.
fn swaps(voyage: Voyage) -> List<Change> {
  working = voyage.calls.filter(call => call.work != :no_cargo)
  List.filled_by(
    max(0, working.size - 1),
    at => Change.swap(working[at].port, working[at + 1].port),
  )
}

// The greatest load wins, then the shorter voyage, and then the change that comes first.
fn best_of(voyage: Voyage, changes: [Change]) -> Suggestion? {
  claim never panics
  claim if result is some(best) {
    changes.has(best.change)
      and is_faithful(voyage, best)
      and offer.fit(best.voyage).load() == best.load
  }

  claim every change in changes {
    if try_change(voyage, change) returns some(made) {
      result is some(best) and best.load >= made.load
    }
  }

  tried = changes.filter_map(change => try_change(voyage, change))
  tried.min_by(it => (-it.load, it.voyage.miles()))
}

fn try_change(take voyage: Voyage, change: Change) -> Suggestion? {
  claim never panics
  claim if result is some(it) { offer.fit(it.voyage).load() == it.load }
  claim if result is some(it) { is_faithful(old voyage, it) }

  apply(edit voyage, change)

  // A detour would lighten her by burning fuel, but no operator would make one just for that.
  if change is :stop_for_fuel(port, _) and not takes_fuel_at(voyage, port) { return none }
  load = try offer.fit(voyage).load()
  Suggestion { change, voyage, load }
}

fn takes_fuel_at(voyage: Voyage, port: Port) -> Bool {
  at = voyage.find_call(port) else return false
  level = fuel.plan(voyage)[at]
  level.departure > level.arrival
}

// None of the rest runs. It's what the claims above mean, and one lemma.

spec fn is_faithful(voyage: Voyage, it: Suggestion) -> Bool {
  alters_just(it.change, voyage.figures, it.voyage.figures)
    and keeps_the_terms(voyage, it.voyage)
    and stops_only_for_fuel(it)
}

// Whether the figure that a change names is now as it says, and every other is as it was.
pub spec fn alters_just(change: Change, before: Figures, after: Figures) -> Bool {
  depths = every port: Port {
    match change {
      :deepen(named, depth) if named == port => after.depth(port) == depth
      else => after.depth(port) == before.depth(port)
    }
  }

  holds = every vessel: Vessel {
    if change == :open_holds(vessel) {
      after.closed_holds(vessel).is_empty()
    } else {
      after.closed_holds(vessel) == before.closed_holds(vessel)
    }
  }

  waters = every port: Port { after.water(port) == before.water(port) }
  stowages = every cargo: Cargo { after.stowage(cargo) == before.stowage(cargo) }
  depths and holds and waters and stowages
}

// Whether the order is as it was, each port that has cargo to move has the same work and tons, and
// the same ports have "Fuel first".
pub spec fn keeps_the_terms(before: Voyage, after: Voyage) -> Bool {
  after.order == before.order
    and after.more_or_less == before.more_or_less
    and (before.division == :by_shares or after.division == :by_tons)
    and are_among(before.calls, after.calls)
    and are_among(after.calls, before.calls)
}

pub spec fn are_among(calls: [Call], others: [Call]) -> Bool {
  every call in calls {
    (call.work == :no_cargo and not call.is_fuel_first)
      or any other in others { Call { ..other, refuel: call.refuel } == call }
  }
}

// Whether she takes at least a ton at the stop that a suggestion adds, if it adds one.
pub spec fn stops_only_for_fuel(it: Suggestion) -> Bool {
  :stop_for_fuel(port, _) = it.change else return true
  tanks = fuel.plan(it.voyage)
  any at, call in it.voyage.calls {
    call.port == port and tanks[at].departure - tanks[at].arrival >= 1
  }
}

// Whether this is a stop at an unused port, on one of her legs.
spec fn is_fuel_stop(voyage: Voyage, change: Change) -> Bool {
  :stop_for_fuel(port, after) = change else return false
  (every call in voyage.calls { call.port != port })
    and any leg in 0..voyage.calls.size - 1 { voyage.calls[leg].port == after }
}

// Whether each fuel stop that would lift the load is matched by a suggested one.
spec fn misses_no_fuel_stop(voyage: Voyage, suggested: [Suggestion]) -> Bool {
  every stop: Change {
    if is_fuel_stop(voyage, stop) {
      if try_change(voyage, stop) returns some(made) {
        made.load <= (offer.fit(voyage).load() else 0) or has_a_stop_as_good(suggested, made.load)
      }
    }
  }
}

spec fn has_a_stop_as_good(suggested: [Suggestion], load: Int) -> Bool {
  any it in suggested { it.change is :stop_for_fuel(_, _) and it.load >= load }
}

// The operator would lose cargo if a stop that takes fuel did better than the suggested one, or
// helped when none was suggested. `other` is the voyage with any one stop put in by hand.
pub proof fn no_fuel_stop_does_better(voyage: Voyage, port: Port, at: Size, other: Voyage) {
  require 0 < at < voyage.calls.size and identical(other, Voyage { ..voyage, calls: other.calls })
  require other.calls
    == voyage.calls[..at] + [Call(port, :no_cargo, refuel: :just_enough)] + voyage.calls[at..]
  require fuel.plan(other)[at].departure > fuel.plan(other)[at].arrival

  spec load = offer.fit(other).load() else 0
  claim load <= (offer.fit(voyage).load() else 0)
    or any it in suggest(voyage) { it.change is :stop_for_fuel(_, _) and it.load >= load }

  change = Change.stop_for_fuel(port, voyage.calls[at - 1].port)
  prove other.calls[at].port == port
  prove not routing.calls_at(voyage, port)
  prove is_fuel_stop(voyage, change)
  prove voyage.find_call(voyage.calls[at - 1].port) == some(at - 1)
  made = applied(voyage, change)
  prove made.calls == other.calls
  prove identical(made, other)
  prove other.find_call(port) == some(at)
  prove takes_fuel_at(other, port)
  prove (try_change(voyage, change)?.load else 0) == load
  prove load <= (offer.fit(voyage).load() else 0) or has_a_stop_as_good(suggest(voyage), load)
}

spec fn applied(voyage: Voyage, change: Change) -> Voyage {
  var changed = copy voyage
  apply(edit changed, change)
  changed
}
