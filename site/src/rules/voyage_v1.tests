import json
import ./examples { Example }
import ./offer
import ./samples

// This is the text that the page saved for "A shallow river".
pub const shallow_river = `{"vessel":"marigold","closed_holds":[],"cargo":"wheat","stowage":1.25,`
  + `"calls":[{"port":"port_sorrel","work":"load","share":50,"refuel":"just_enough",`
  + `"depth":13.00,"water":"brackish"},{"port":"halfway_rock","work":"no_cargo","share":50,`
  + `"refuel":"just_enough","depth":16.00,"water":"salt"},{"port":"tamsin_bay","work":"discharge",`
  + `"share":20,"refuel":"no_fuel","depth":12.50,"water":"salt"},{"port":"millers_reach",`
  + `"work":"discharge","share":80,"refuel":"no_fuel","depth":9.00,"water":"fresh"}],`
  + `"clearance":0.50,"knots":13.0,"weather_margin":10,"starting_fuel":150,"reserve":100}`

expect json.decode<Voyage>(shallow_river) == Example.shallow_river.voyage()

fn as_first_saved(voyage: Voyage) -> VoyageV1 {
  VoyageV1 {
    vessel: voyage.vessel,
    closed_holds: voyage.closed_holds(),
    cargo: voyage.cargo,
    stowage: voyage.stowage(),
    calls: voyage.calls.map(call => CallV1 {
      port: call.port,
      work: call.work,
      share: call.share,
      refuel: call.refuel,
      depth: voyage.figures.depth(call.port),
      water: voyage.figures.water(call.port),
    }),
    clearance: voyage.clearance,
    knots: voyage.knots,
    weather_margin: voyage.weather_margin,
    starting_fuel: voyage.starting_fuel,
    reserve: voyage.reserve,
  }
}

test "a voyage in the first form opens with the same figures and answer" (seed: u32) {
  for planned in samples.plain_voyages(seed) {
    opened = json.decode<Voyage>(json.encode(as_first_saved(planned)))
    expect as_first_saved(opened) == as_first_saved(planned)
    expect offer.fit(opened) == offer.fit(planned)
    expect Vessel.all.all(it => it == opened.vessel or opened.figures.closed_holds(it).is_empty())
    expect Cargo.all.all(it => it == opened.cargo or opened.figures.stowage(it) == it.stowage)
    for port in Port.all {
      if opened.calls.any(call => call.port == port) { continue }
      expect opened.figures.depth(port) == port.depth and opened.figures.water(port) == port.water
    }
  }
}

test "a voyage in today's form opens as it was saved" (seed: u32) {
  for planned in samples.voyages(seed) {
    expect json.decode<Voyage>(json.encode(planned)) == planned
  }
}

// This is the text that the page saved for "A shallow river" before there were orders.
const before_orders = `{"stet_version":2,"vessel":"marigold","cargo":"wheat","calls":[`
  + `{"port":"port_sorrel","work":"load","share":50,"refuel":"just_enough"},`
  + `{"port":"halfway_rock","work":"no_cargo","share":50,"refuel":"just_enough"},`
  + `{"port":"tamsin_bay","work":"discharge","share":20,"refuel":"no_fuel"},`
  + `{"port":"millers_reach","work":"discharge","share":80,"refuel":"no_fuel"}],`
  + `"figures":{"depths":[["millers_reach",9.00]],"waters":[],"closed":[],"stowages":[]},`
  + `"clearance":0.50,"knots":13.0,"weather_margin":10,"starting_fuel":150,"reserve":100}`

expect json.decode<Voyage>(before_orders) == Example.shallow_river.voyage()
expect Example.all.all(example => example.voyage().calls.all(call => not call.is_fuel_first))
