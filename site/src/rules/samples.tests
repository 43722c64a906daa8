import random { Rng }
import ./cargoes { Cargo, Hundredths, Stowage }
import ./figures { Figures }
import ./limits { Stage }
import ./model
import ./offer { Offer, fit }
import ./ports { Port }
import ./vessels { Vessel }
import ./voyage { Call, CargoTons, Refuel, Route, Tenths, Voyage, Work }
import ./water { Water }

// Marigold, with wheat, at 13 knots and with a margin of 10%. She starts with 150 t of fuel, keeps
// 100 t in reserve, and needs 0.50 m under her keel.
pub fn wheat_voyage(take calls: Route) -> Voyage {
  Voyage { vessel: :marigold, cargo: :wheat, calls }
}

pub fn with_holds_closed(take voyage: Voyage, numbers: List<Int>) -> Voyage {
  voyage.figures.set_closed_holds(voyage.vessel, numbers)
  voyage
}

pub fn with_stowage(take voyage: Voyage, stowage: Stowage) -> Voyage {
  voyage.figures.set_stowage(voyage.cargo, stowage)
  voyage
}

// A generated Voyage is nearly always refused, so a test generates a seed and draws these from it.
// Each figure can be anything that its field allows, but is usually one that lets her sail.
pub fn plain_voyages(seed: u32, count: Size = 20) -> List<Voyage> {
  var rng = random.new(seed)
  List.filled_by(count, _ => draw_voyage(edit rng))
}

// Those are followed by as many again that have terms and some shallower ports, and then by as many
// that have "Fuel first" at some calls.
pub fn voyages(seed: u32, count: Size = 20) -> List<Voyage> {
  var rng = random.new(~seed)
  plain_voyages(seed, count)
    + List.filled_by(count, _ => draw_with_terms(edit rng))
    + List.filled_by(count, _ => draw_with_fuel_first(edit rng))
}

// The drawn voyages that get an offer, each with its offer.
pub fn offers(seed: u32) -> List<(Voyage, Offer)> {
  var found = List<(Voyage, Offer)>()
  for planned in voyages(seed) {
    if fit(planned) is :offered(made) { found.push((planned, made)) }
  }

  found
}

// It's ticked at hidden checkboxes too.
fn draw_with_fuel_first(edit rng: Rng) -> Voyage {
  var voyage = if rng.chance(0.3) { draw_voyage(edit rng) } else { draw_with_terms(edit rng) }
  if rng.chance(0.8) { leave_nothing_to_spare(edit voyage, edit rng) }
  for at in 0..voyage.calls.size { voyage.calls[at].is_fuel_first = rng.chance(0.7) }

  voyage
}

// Early fuel matters most at a port that's only just deep enough for her as she arrives to
// discharge. The ports then either insist on the tons that they get, or are easier to please.
fn leave_nothing_to_spare(edit voyage: Voyage, edit rng: Rng) {
  :offered(made) = fit(voyage) else return
  is_firm = rng.chance(0.4)
  for at, handling in made.handled {
    voyage.calls[at].at_least = if is_firm { CargoTons.of(handling.discharged) } else { none }
    if not is_firm and rng.chance(0.5) { voyage.calls[at].at_most = none }
    if rng.chance(if voyage.calls[at].work == :discharge { 0.6 } else { 0.03 }) {
      draft = Hundredths.units(made.at(Stage.arriving(at)).draft_cm)
      voyage.figures.set_depth(voyage.calls[at].port, draft + voyage.clearance)
    }
  }
}

fn draw_with_terms(edit rng: Rng) -> Voyage {
  // The terms only come into it if she can sail.
  var voyage = draw_voyage(edit rng)
  while model.broken_by(voyage, load: 1) is not some([]) and rng.chance(0.9) {
    voyage = draw_voyage(edit rng)
  }

  voyage.order = draw_tons(edit rng, chance: 0.5, usual_most: voyage.vessel.deadweight())
  voyage.more_or_less = draw(edit rng, 0, 20)
  voyage.division = if rng.chance(0.8) { :by_tons } else { :by_shares }

  // Tons are drawn for every call, and not just for those that use them.
  (deadweight, has_most) = (voyage.vessel.deadweight(), rng.float().sqrt())
  var calls: List<Call> = copy voyage.calls
  for edit call in calls {
    part = deadweight / calls_doing(voyage, call.work)
    call.at_most = draw_tons(edit rng, chance: has_most, usual_most: min(100_000, 2 * part))
    call.at_least = draw_tons(edit rng, chance: 0.3, usual_most: call.at_most else part)
    if call.work != :no_cargo and rng.chance(0.15) {
      line = voyage.vessel.hull().load_line_cm
      voyage.figures.set_depth(call.port, Hundredths.units(draw(edit rng, line / 2, line)))
    }
  }

  voyage.calls = calls
  voyage
}

fn calls_doing(voyage: Voyage, work: Work) -> Int { voyage.calls.count(call => call.work == work) }

fn draw_tons(edit rng: Rng, chance: F64, usual_most: Int) -> CargoTons? {
  if not rng.chance(chance) { return none }
  draw(edit rng, 1, if rng.chance(0.95) { usual_most } else { 100_000 })
}

fn draw_voyage(edit rng: Rng) -> Voyage {
  vessel = Vessel.all[rng.below(Vessel.all.size)]
  reserve = draw(edit rng, 0, if rng.chance(0.9) { vessel.tank_tons / 4 } else { 2_500 })
  starting_fuel = if reserve <= vessel.tank_tons and rng.chance(0.9) {
    draw(edit rng, reserve, draw(edit rng, reserve, vessel.tank_tons))
  } else {
    draw(edit rng, 0, 2_500)
  }

  Voyage {
    vessel,
    cargo: Cargo.all[rng.below(Cargo.all.size)],
    calls: draw_calls(edit rng),
    figures: draw_figures(edit rng, vessel),
    clearance: Hundredths.units(draw(edit rng, 0, 200)),
    knots: Tenths.units(draw(edit rng, 90, 150)),
    weather_margin: draw(edit rng, 0, 50),
    starting_fuel,
    reserve,
  }
}

// These are drawn for every port, ship and cargo, and not just for those in use.
fn draw_figures(edit rng: Rng, vessel: Vessel) -> Figures {
  var figures = Figures()
  for port in Port.all {
    shallowest = if rng.chance(0.9) { vessel.hull().load_line_cm } else { 200 }
    figures.set_depth(port, Hundredths.units(draw(edit rng, shallowest, 2_500)))
    figures.set_water(port, Water.all[rng.below(Water.all.size)])
  }

  for ship in Vessel.all {
    closing = if rng.chance(0.7) { 0.0 } else { rng.float() }
    figures.set_closed_holds(ship, [1, 2, 3, 4, 5, 6, 7].filter(_ => rng.chance(closing)))
  }

  for cargo in Cargo.all {
    lightest = if rng.chance(0.5) { 130 } else { 300 }
    figures.set_stowage(cargo, Hundredths.units(draw(edit rng, 30, lightest)))
  }

  figures
}

fn draw_calls(edit rng: Rng) -> List<Call> {
  var ports: List<Port> = Port.all
  rng.shuffle(edit ports)
  var calls = List<Call>()
  for at, work in draw_work(edit rng) {
    calls.push(Call {
      port: ports[at],
      work,
      share: draw(edit rng, 1, 100),
      refuel: Refuel.all[rng.below(Refuel.all.size)],
    })
  }

  calls
}

// The work is usually in order, though a call with no cargo can come anywhere, even first or last.
fn draw_work(edit rng: Rng) -> List<Work> {
  calls = draw(edit rng, 2, Port.all.size)
  if rng.chance(0.1) {
    return List.filled_by(calls, _ => Work.all[rng.below(Work.all.size)])
  }

  loading = rng.between(1, calls - 1)
  discharging = rng.between(1, calls - loading)
  var work = List.filled(loading, Work.load) + List.filled(discharging, Work.discharge)
  while work.size < calls { work.insert(rng.between(0, work.size), :no_cargo) }

  work
}

// Mistakes gather at the ends of a range, so those come up often.
fn draw(edit rng: Rng, low: Int, high: Int) -> Int {
  match rng.below(10) {
    0 => low
    1 => high
    else => rng.between(low, high)
  }
}

fn kind_of_answer(voyage: Voyage) -> Text {
  match fit(voyage) {
    :offered(made) => match made.cause {
      :term(term) => term.name
      :holds => "holds"
      :load_line(stage) | :depth(stage) if stage.is_halfway() => kind_of_halfway(made, stage)
      :load_line(_) => "load line"
      :depth(stage) => if stage.is_arrival() { "depth arriving" } else { "depth leaving" }
    }
    :refused(:nothing_loaded) => "nothing loaded"
    :refused(:nothing_discharged) => "nothing discharged"
    :refused(:early_discharge(_)) => "early discharge"
    :refused(:tanks_overfull) => "tanks overfull"
    :refused(:below_reserve(call, _)) => if call == 0 { "starts short" } else { "runs short" }
    :refused(:no_room(:depth(stage))) if stage.is_halfway() => "too shallow halfway"
    :refused(:no_room(cause)) => if cause == :holds { "holds closed" } else { "too shallow" }
    :refused(:least_over_most(_)) => "least over most"
    :refused(:overloaded(it)) if it.cause.stage()?.is_halfway() == true => "leasts halfway"
    :refused(:overloaded(it)) => if it.cause is :depth(_) {
      "leasts too deep"
    } else {
      "leasts too heavy"
    }
    :refused(:falls_short(need, _)) => "short of {need.term.name}"
  }
}

fn kind_of_halfway(made: Offer, stage: Stage) -> Text {
  if not made.has_fuel_then_cargo(stage.call()) { return "halfway, with no cargo moved" }
  if made.cause is :depth(_) { "depth halfway" } else { "load line halfway" }
}

test "the drawn voyages meet every kind of answer, and most get an offer" {
  drawn = voyages(1, count: 2_000)
  var times = Map<Text, Int>()
  for voyage in drawn { times.get_or_insert(kind_of_answer(voyage), 0) += 1 }

  expect times.size == 26 and times.all((_, count) => count >= 10)
  for third in drawn.chunks(2_000) {
    expect third.count(voyage => fit(voyage) is :offered(_)) > 1_000
  }
}
