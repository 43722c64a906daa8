// Says why the ship has risen or settled over the leg or the call that ends at a stage.
import ./rules/limits { Stage }
import ./rules/offer { Offer }
import ./rules/voyage { Voyage }
import ./words { meters, tons, unbroken }

pub fn leading_to(voyage: Voyage, offer: Offer, stage: Stage) -> Text {
  if stage == Stage.arriving(0) {
    return "She arrives empty, with {tons(voyage.starting_fuel)} of fuel."
  }

  call = stage.call()
  if stage.is_arrival() { of_leg_to(voyage, offer, call) } else { of_call(offer, call) }
}

// The fuel's effect is measured in the water that she left, and the rest is the water's.
fn of_leg_to(voyage: Voyage, offer: Offer, call: Int) -> Text {
  (before, after) = (offer.at(Stage.leaving(call - 1)), offer.at(Stage.arriving(call)))
  old_water = voyage.water_at(call - 1)
  lightened = voyage.vessel.draft_cm(after.cargo + after.fuel, old_water)
  burning = "Burning {tons(before.fuel - after.fuel)} of fuel {moves(lightened - before.draft_cm)}."
  if after.draft_cm == lightened { return burning }

  change = if after.draft_cm > lightened { "Fresher" } else { "Saltier" }
  "{burning} {change} water {moves(after.draft_cm - lightened)}."
}

fn of_call(offer: Offer, call: Int) -> Text {
  (before, after) = (offer.at(Stage.arriving(call)), offer.at(Stage.leaving(call)))
  handling = offer.handled[call]
  var deeds = List<Text>()
  if handling.loaded > 0 { deeds.push("loads {tons(handling.loaded)}") }
  if handling.discharged > 0 { deeds.push("discharges {tons(handling.discharged)}") }
  if after.fuel > before.fuel {
    deeds.push("takes on {tons(after.fuel - before.fuel)} of fuel")
  }

  if deeds.is_empty() { return "Nothing comes aboard or goes ashore here." }
  done = if offer.has_fuel_then_cargo(call) {
    deeds.reversed().join(" and then ")
  } else {
    deeds.join(" and ")
  }

  "She {done}, which {moves(after.draft_cm - before.draft_cm)}."
}

fn moves(deeper_cm: Int) -> Text {
  if deeper_cm == 0 { return "moves her less than {distance(1)}" }
  if deeper_cm > 0 {
    "lowers her {distance(deeper_cm)}"
  } else {
    "lifts her {distance(-deeper_cm)}"
  }
}

fn distance(centimeters: Int) -> Text {
  if centimeters < 100 { unbroken("{centimeters} cm") } else { meters(centimeters) }
}
