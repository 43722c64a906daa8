import ./rules/examples { Example }
import ./rules/model
import ./rules/ports { Port }
import ./rules/samples

const ore_in_every_hold = samples.with_holds_closed(Example.closed_hold.voyage(), [])

fn offer_for(voyage: Voyage) -> Offer {
  :offered(made) = offer.fit(voyage) else panic("the voyage was refused")
  made
}

test "a cargo can fill some holds and strain the floors of others" {
  voyage = samples.with_stowage(Example.closed_hold.voyage(), 1.09)
  expect limit_title(voyage, :holds) == "Hold volume and strength"
  expect limit_reason(voyage, offer_for(voyage))
    == "A ton takes up 1.09\u{a0}m³. Holds 1 and 7 are full to the hatch. "
      + "Holds 2, 3, 5 and 6 are at the floor’s weight limit. Hold 4 is closed."
}

test "the starting fuel is blamed only if it's more than she needs" {
  // 2,700 miles at 36 t a day, with the margin, is 343 t.
  var voyage = Voyage { ..ore_in_every_hold, starting_fuel: 443 }
  expect fuel_blame(voyage, offer.fit(voyage)) is none
  voyage.starting_fuel = 1_000
  expect fuel_blame(voyage, offer.fit(voyage))
    == "Starting with 1,000\u{a0}t puts 557\u{a0}t more fuel aboard than she needs at that point."
}

test "a shortage of fuel counts the reserve" {
  expect refusal_reason(Example.light_oats.voyage(), :below_reserve(1, -20))
    == "She is 120\u{a0}t of fuel short of reaching Northwick with the 100\u{a0}t reserve."
}

test "filling tanks that start full gets no tons of the blame, but is named" {
  var voyage = Voyage { ..ore_in_every_hold, starting_fuel: 2_500 }
  voyage.calls[0].refuel = :fill_tanks
  expect offer_for(Voyage { ..voyage, starting_fuel: 443 }).load == offer_for(voyage).load
  expect fuel_blame(voyage, offer.fit(voyage))
    == "Starting with 2,500\u{a0}t puts 2,057\u{a0}t more fuel aboard than she needs at that point. "
      + "Filling the tanks at Redcliff would do so too."
}

test "a fill is blamed for no more than it took" {
  var voyage = Voyage { ..ore_in_every_hold, starting_fuel: 2_499 }
  voyage.calls[0].refuel = :fill_tanks
  expect fuel_blame(voyage, offer.fit(voyage))
    == "She has 2,057\u{a0}t more fuel aboard than she needs at that point. "
      + "Filling the tanks at Redcliff accounts for 1\u{a0}t. Starting with 2,499\u{a0}t accounts for 2,056\u{a0}t."
}

test "each blamed choice is named once, with its tons or else last" (seed: u32) {
  drawn = samples.voyages(seed)
  for planned in drawn + drawn.map(filling_full_tanks) {
    outcome = offer.fit(planned)
    blamed = blame.of(planned, outcome)
    said = fuel_blame(planned, outcome) else ""
    for it in blamed {
      name = choice_title(planned, it.choice)
      expect said.split_text(name).list().size == 2
      if it.tons == 0 {
        expect said.ends_with(". {name} would do so too.")
      } else if blamed.count(other => other.tons > 0) == 1 {
        expect said.starts_with("{name} puts {tons(it.tons)} more fuel aboard")
      } else {
        expect said.contains("{name} accounts for {tons(it.tons)}.")
      }
    }
  }
}

// The first call's fill then takes nothing.
fn filling_full_tanks(take voyage: Voyage) -> Voyage {
  voyage.starting_fuel = voyage.vessel.tank_tons
  voyage.calls[0].refuel = :fill_tanks
  voyage
}

fn reason_for(refusal: Refusal) -> Text {
  refusal_reason(Voyage { ..Example.shallow_river.voyage(), starting_fuel: 1_600 }, refusal)
}

test reason_for {
  :nothing_discharged                    => "No port takes the cargo off. Set one of the calls to Discharge."
  :tanks_overfull                        => "She starts with 1,600\u{a0}t of fuel, but her tanks hold 1,500\u{a0}t."
  :no_room(:load_line(Stage.leaving(0))) => "Her fuel alone takes her to her load line."
}

// The sentence on the ports whose cargo is ashore at a stage, which is only said by tons.
fn mosts_at(planned: Voyage, index: Int) -> Text {
  var said = ""
  ashore = model.parcels_at(planned, index).ashore
  if planned.division == :by_shares or ashore.is_empty() { return said }
  for at, call in ashore {
    (time, verb) = if call.work == :load { ("After", "has") } else { ("Before", "takes") }
    said.add(
      if at == 0 { " {time} that, " } else if at == ashore.size - 1 { " and " } else { ", " }
    )
    said.add("{call.port.title} {verb} at most {tons(call.at_most else 0)}")
  }

  "{said}."
}

test "a limit of weight is explained where the model meets it, with none to spare" (seed: u32) {
  for (planned, made, log) in model.sailings(seed) {
    index = made.cause.stage()?.index else continue
    (call, aboard) = (planned.calls[index / 3], log[index])
    (depth, water) = (planned.figures.depth(call.port), planned.figures.water(call.port))
    doing = match index % 3 {
      0 => "Arriving at"
      1 if call.work == :discharge => "Refueling first at"
      else => "Leaving"
    }

    place = "{doing} {call.port.title}"
    said = (limit_title(planned, made.cause), limit_reason(planned, made))
    mosts = mosts_at(planned, index)
    if made.cause is :load_line(_) {
      expect said.0 == "The load line"
      expect said.1
        == "{place}, {tons(aboard.cargo)} of cargo and {tons(aboard.fuel)} of fuel make up "
          + "all the {tons(aboard.cargo + aboard.fuel)} that she may carry.{mosts}"
    } else {
      expect said.0 == "Depth at {call.port.title}"
      expect said.1
        == "{place} with {tons(aboard.cargo)} of cargo, she draws "
          + "{depth - planned.clearance}\u{a0}m in {water.name} water. The port has "
          + "{depth}\u{a0}m, and {planned.clearance}\u{a0}m must stay under her keel.{mosts}"
    }
  }
}

test "if unticking the call that limits her would lift the load, the reason says so" (seed: u32) {
  for (planned, made) in samples.offers(seed) {
    at = made.cause.stage()?.call() else continue
    var unticked = copy planned
    unticked.calls[at].is_fuel_first = false
    if model.greatest_load(unticked) > made.load {
      expect limit_reason(planned, made)
        .starts_with("Refueling first at {planned.calls[at].port.title}")
    }
  }
}

test "early fuel at a loading call that gets 0 t costs nothing, so the limit is as she leaves" {
  var planned = samples.wheat_voyage([
    Call(:port_sorrel, :load, refuel: :just_enough, share: 100),
    Call { ..Call(:redcliff, :load, refuel: :fill_tanks, share: 1), is_fuel_first: true },
    Call(:kestrel_sound, :load, share: 10),
    Call(:cape_lantern, :discharge),
  ])

  // At 3.21 m she displaces 11,326 t, of which 9,800 t is her own and 1,500 t is fuel.
  planned.figures.set_depth(:redcliff, 3.71)
  made = offer_for(planned)
  expect made.cause == :depth(Stage.halfway(1)) and made.handled[1].loaded == 0
  expect limit_reason(planned, made).starts_with("Leaving Redcliff with 26\u{a0}t of cargo,")
}

test "a shortfall is put with both its figures, and names each port whose most counts" (seed: u32) {
  for planned in samples.voyages(seed) {
    :refused(:falls_short(need, limit)) = offer.fit(planned) else continue
    said = refusal_reason(planned, :falls_short(need, limit))
    mosts = limit.cause.stage().map(stage => mosts_at(planned, stage.index)) else ""
    expect said.contains(" {tons(need.tons)}, and ")
    expect said.ends_with(
      " {tons(limit.tons)}, which is {tons(need.tons - limit.tons)} short.{mosts}"
    )
  }
}

test "a port that's too shallow is explained with the model's fuel and draft" (seed: u32) {
  for planned in samples.voyages(seed).map(silted_up) {
    :refused(refusal) = offer.fit(planned) else continue
    :no_room(:depth(stage)) = refusal else continue
    log = model.sail_by_shares(planned, load: 0) else panic("only a depth is wrong")
    (call, aboard) = (planned.calls[stage.index / 3], log[stage.index])
    (depth, water) = (planned.figures.depth(call.port), planned.figures.water(call.port))
    (allowed, draft) = (depth - planned.clearance, model.draft_cm(planned, aboard, water))
    expect draft >= allowed.units
    expect refusal_reason(planned, refusal)
      == "{call.port.title} allows a draft of {allowed}\u{a0}m. With {tons(aboard.fuel)} of fuel and "
        + "no cargo, she already draws {meters(draft)}."

    // No choice is blamed if even the reserve would be too heavy.
    lightest = model.draft_cm(planned, model.Aboard { cargo: 0, fuel: planned.reserve }, water)
    expect fuel_blame(planned, :refused(refusal)) is none or lightest <= allowed.units
  }
}

// Leaves each port just deep enough for her with no cargo, and her tanks half full.
fn silted_up(take voyage: Voyage) -> Voyage {
  light = model.Aboard { cargo: 0, fuel: voyage.vessel.tank_tons / 2 }
  for port in Port.all {
    draft = model.draft_cm(voyage, light, voyage.figures.water(port))
    voyage.figures.set_depth(port, Hundredths.units(draft) + voyage.clearance)
  }

  voyage
}
