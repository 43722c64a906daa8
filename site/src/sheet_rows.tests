import ./rules/model
import ./rules/samples

// The number in a cell such as "+34,501 t" or "88%", without its sign. A cell with none counts
// as 0.
fn figure_in(cell: Str) -> Int {
  cell.bytes.filter(byte => byte.is_digit()).utf8_lossy().to_int() else 0
}

test "the totals are the model's" (seed: u32) {
  for (planned, made, log) in model.sailings(seed) {
    burned = model.total_burn(planned)
    shown = Map.of(totals(planned, made), entry => entry)
    for name in ["Greatest load", "Loaded", "Discharged"] {
      expect shown.get(name) == tons(made.load)
    }

    expect shown.get("Distance") == "{model.miles(planned).with_commas()}\u{a0}miles"
    expect shown.get("At sea") == "{model.days(planned)}\u{a0}days at {planned.knots}\u{a0}knots"
    expect shown.get("Keel clearance") == meters(planned.clearance.units)
    expect shown.get("Fuel burned") == "{tons(burned)} with {planned.weather_margin}% margin"
    expect shown.get("Fuel taken") == tons(log[log.size - 1].fuel + burned - planned.starting_fuel)
    expect shown.get("Lowest fuel") == log.map(it => it.fuel).min().map(tons)
    expect shown.get("Fuel reserve") == tons(planned.reserve)
  }
}

test "each call's row is the model's, and leaves the clearance under her keel" (seed: u32) {
  for (planned, made, log) in model.sailings(seed) {
    rows = calls(planned, made)
    expect rows.size == planned.calls.size
    for at, call in planned.calls {
      (before, after) = (log[3 * at], log[3 * at + 2])
      (depth, water) = (planned.figures.depth(call.port), planned.figures.water(call.port))
      draft_in = model.draft_cm(planned, before, water)
      draft_halfway = model.draft_cm(planned, log[3 * at + 1], water)
      draft_out = model.draft_cm(planned, after, water)
      sign = if call.work == :load { "+" } else { "−" }
      handled = (after.cargo - before.cargo).abs()
      is_by_tons = planned.division == :by_tons and call.work != :no_cargo
      expect figure_in(rows[at].under_keel) >= planned.clearance.units
      expect rows[at] == CallRow {
        port: call.port.title,
        miles: if at == 0 {
          "–"
        } else {
          call.port.miles_to(planned.calls[at - 1].port).with_commas()
        },
        cargo: if handled > 0 {
          "{sign}{tons(handled)}"
        } else if is_by_tons {
          tons(0)
        } else {
          "–"
        },
        fuel: "{before.fuel.with_commas()} → {tons(after.fuel)}",
        draft: "{meters(draft_in)} → {meters(draft_out)}",
        depth: "{meters(depth.units)} {water.name}",
        under_keel: meters(depth.units - max(draft_halfway, max(draft_in, draft_out))),
        has_early_fuel: call.is_fuel_first and after.fuel > before.fuel and call.work != :no_cargo,
        is_limit: match made.cause {
          :term(:order) => false
          :term(:loading_ports) => call.work == :load
          :term(:discharging_ports) => call.work == :discharge
          :holds => log.find_where(it => it.cargo == made.load).map(index => index / 3) == at
          :load_line(stage) | :depth(stage) => stage.index / 3 == at
        },
      }
    }
  }
}

test "the sheet's load is the greatest, if fuel comes first just where it's marked" (seed: u32) {
  for (planned, made) in samples.offers(seed) {
    var as_read = copy planned
    for at, row in calls(planned, made) { as_read.calls[at].is_fuel_first = row.has_early_fuel }

    expect made.load == model.greatest_load(as_read)
  }
}

test "the sheet shows a load within the order's range, and each call within its tons" (seed: u32) {
  for (planned, made) in samples.offers(seed) {
    range = Map.of(totals(planned, made), entry => entry).get("Order’s range")
    expect (range is none) == (planned.order is none)
    if range is some(text) {
      (least, most) = text.cut_text("to")
      expect figure_in(least) <= made.load <= figure_in(most else least)
    }

    if planned.division == :by_shares { continue }
    working = planned.calls.filter(call => call.work != :no_cargo)
    rows = parcels(planned, made)
    expect rows.map(row => (row.port, figure_in(row.least), figure_in(row.most))) == working.map(
      call => (Text(call.port.title), Int(call.at_least else 0), Int(call.at_most else 0))
    )
    expect rows.sum(row => figure_in(row.cargo)) == 2 * made.load
    for row in rows {
      expect figure_in(row.cargo) >= figure_in(row.least)
      expect row.most == "–" or figure_in(row.cargo) <= figure_in(row.most)
    }
  }
}

test "the holds' rows add up to the load, and none shows more than it can take" (seed: u32) {
  for (planned, made) in samples.offers(seed) {
    rows = holds(planned, made)
    expect rows.size == planned.holds().size
    expect rows.sum(row => figure_in(row.cargo)) == made.load
    for at, hold in planned.holds() {
      row = rows[at]
      percent = F64(figure_in(row.cargo) * planned.stowage().units) / F64(hold.volume)
      expect figure_in(row.hold) == at + 1
      expect figure_in(row.volume) == hold.volume and figure_in(row.floor) == hold.floor_tons
      expect (row.cargo == "Closed") == planned.closed_holds().has(at + 1)
      expect figure_in(row.cargo) <= hold.floor_tons and percent <= 100.0
      expect (F64(figure_in(row.filled)) - percent).abs() <= 0.5
    }
  }
}
