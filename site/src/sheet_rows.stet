// The voyage sheet's totals and the rows of its tables, as they're printed.
import fields
import ./rules/fuel
import ./rules/limits { Stage }
import ./rules/offer { Offer }
import ./rules/voyage { Voyage }
import ./words { meters, tons, unbroken }

pub data CallRow {
  port: Text,
  miles: Text,
  cargo: Text,
  fuel: Text,
  draft: Text,
  depth: Text,
  under_keel: Text,
  has_early_fuel: Bool,
  is_limit: Bool,
}

pub data ParcelRow { port: Text, least: Text, most: Text, cargo: Text }
pub data HoldRow { hold: Text, volume: Text, floor: Text, cargo: Text, filled: Text }

pub CallRow is fields.Fields
pub ParcelRow is fields.Fields
pub HoldRow is fields.Fields

// Each pair is a name and its figure.
pub fn totals(voyage: Voyage, offer: Offer) -> List<(Text, Text)> {
  taken = offer.tanks.sum(level => level.departure - level.arrival)
  lowest = offer.tanks.map(level => level.arrival).min() else panic("a route has calls")
  var entries: List<(Text, Text)> = [
    ("Greatest load", tons(offer.load)),
    ("Set by", words.limit_title(voyage, offer.cause)),
    ("Cargo", "{voyage.cargo.label}, {unbroken("{voyage.stowage()} m³/t")}"),
    ("Keel clearance", meters(voyage.clearance.units)),
    ("Loaded", tons(offer.handled.sum(it => it.loaded))),
    ("Discharged", tons(offer.handled.sum(it => it.discharged))),
    ("Distance", unbroken("{voyage.miles().with_commas()} miles")),
    ("At sea", "{unbroken("{voyage.days_at_sea()} days")} at {words.speed(voyage.knots)}"),
    ("Fuel taken", tons(taken)),
    ("Fuel burned", "{tons(fuel.total_burn(voyage))} with {voyage.weather_margin}% margin"),
    ("Lowest fuel", tons(lowest)),
    ("Fuel reserve", tons(voyage.reserve)),
  ]
  if voyage.order is some(order) and words.order_range(voyage) is some(range) {
    entries.push(("Order", "{tons(order)}, {voyage.more_or_less}% more or less"))
    entries.push(("Order’s range", range))
  }

  entries
}

pub fn calls(voyage: Voyage, offer: Offer) -> List<CallRow> {
  List.filled_by(voyage.calls.size, at => call_row(voyage, offer, at))
}

fn call_row(voyage: Voyage, offer: Offer, at: Int) -> CallRow {
  depth = voyage.depth_at(at)
  (arrival, departure) = (offer.at(Stage.arriving(at)), offer.at(Stage.leaving(at)))
  CallRow {
    port: voyage.calls[at].port.title,
    miles: if at == 0 { "–" } else { voyage.miles_to(at).with_commas() },
    cargo: moved(voyage, offer, at),
    fuel: "{arrival.fuel.with_commas()} → {tons(departure.fuel)}",
    draft: "{meters(arrival.draft_cm)} → {meters(departure.draft_cm)}",
    depth: "{meters(depth.units)} {voyage.water_at(at).name}",
    under_keel: meters(depth.units - offer.at(offer.deepest_stage(at)).draft_cm),
    has_early_fuel: offer.has_early_fuel(at),
    is_limit: match offer.cause {
      :term(:order) => false
      :term(:loading_ports) => voyage.calls[at].work == :load
      :term(:discharging_ports) => voyage.calls[at].work == :discharge
      else => offer.limiting_stage().call() == at
    },
  }
}

fn moved(voyage: Voyage, offer: Offer, at: Int) -> Text {
  handling = offer.handled[at]
  if handling.loaded > 0 { return "+{tons(handling.loaded)}" }
  if handling.discharged > 0 { return "−{tons(handling.discharged)}" }
  if voyage.division == :by_tons and voyage.calls[at].work != :no_cargo { tons(0) } else { "–" }
}

// The calls that load or discharge, each with its least and most.
pub fn parcels(voyage: Voyage, offer: Offer) -> List<ParcelRow> {
  var rows = List<ParcelRow>()
  for at, call in voyage.calls {
    if call.work == :no_cargo { continue }
    rows.push(ParcelRow {
      port: call.port.title,
      least: call.at_least.map(least => tons(least)) else "–",
      most: call.at_most.map(most => tons(most)) else "–",
      cargo: moved(voyage, offer, at),
    })
  }

  rows
}

// The holds while the whole load is aboard.
pub fn holds(voyage: Voyage, offer: Offer) -> List<HoldRow> {
  stowed = offer.at(offer.fullest_stage()).stowed
  var rows = List<HoldRow>()
  for at, hold in voyage.holds() {
    percent = F64(stowed[at] * voyage.stowage().units) / F64(hold.volume)
    rows.push(HoldRow {
      hold: "No. {at + 1}",
      volume: words.cubic_meters(hold.volume),
      floor: tons(hold.floor_tons),
      cargo: if hold.is_open { tons(stowed[at]) } else { "Closed" },
      filled: "{percent.to_fixed(0)}%",
    })
  }

  rows
}
