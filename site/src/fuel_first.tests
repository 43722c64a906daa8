// The fuel barge comes alongside before the hatches are opened.
import test_tabs { BrowserTab, css, open_tab, wait }
import ./helpers { enter, moves, open_route, order, verdict }

with test_tabs

fn refuel_first(tab: BrowserTab, port: Str, choice: Str) {
  tab.type("Fuel at {port}", choice)
  tab.click("Fuel first at {port}")
}

fn open_with_tamsin_bay_ticked() -> BrowserTab {
  tab = open_route("A shallow river")
  refuel_first(tab, "Tamsin Bay", "Just enough")
  tab
}

// The title, and then the draft, the water under her keel, the cargo and the fuel.
fn shown(tab: BrowserTab) -> List<Text> { tab.texts(css(".viewer h2, .readings dd"))[..5] }

fn shown_at(tab: BrowserTab, tick: Int) -> List<Text> {
  tab.type("Moment of the voyage", "{tick}")
  shown(tab)
}

fn story(tab: BrowserTab) -> Text { tab.texts(css(".story"))[0] }

// The sheet's rows that are marked.
fn marked(tab: BrowserTab) -> List<Text> {
  tab.texts(css("#call-table tbody tr", showing: "Fuel first"))
}

test "only a call that moves cargo and may take fuel has the checkbox, which starts off" {
  tab = open_route("A shallow river")
  expect tab.texts(css(".fuel-first")) == ["Fuel first"]
  expect not tab.is_checked("Fuel first at Port Sorrel")
  tab.type("Fuel at Tamsin Bay", "Just enough")
  expect tab.count(css(".fuel-first")) == 2 and not tab.is_checked("Fuel first at Tamsin Bay")
  tab.click("Fuel first at Tamsin Bay")
  expect verdict(tab) == ["34,501 t", "Depth at Miller’s Reach"]
  tab.type("Cargo at Tamsin Bay", "No cargo")
  expect tab.count(css(".fuel-first")) == 1
  tab.type("Cargo at Tamsin Bay", "Discharge")
  expect tab.is_checked("Fuel first at Tamsin Bay")
}

test "the tick is kept while hidden, through a reload and a change of port, and by Undo" {
  tab = open_with_tamsin_bay_ticked()
  tab.type("Fuel at Tamsin Bay", "No fuel")
  expect not tab.is_visible("Fuel first at Tamsin Bay")
  tab.reload()
  tab.click("Route")
  tab.type("Fuel at Tamsin Bay", "Just enough")
  expect tab.is_checked("Fuel first at Tamsin Bay")
  tab.type("Change Tamsin Bay", "Cape Lantern")
  expect tab.is_checked("Fuel first at Cape Lantern")
  tab.click("Light oats")
  expect tab.count(css(".fuel-first")) == 1 and tab.count(css(".fuel-first :checked")) == 0
  tab.click("Undo")
  expect tab.is_checked("Fuel first at Cape Lantern")
}

test "two tabs each keep the other's ticks, and Undo and Redo reach both" {
  first = open_with_tamsin_bay_ticked()
  second = open_tab("/")
  second.click("Route")
  second.click("Fuel first at Port Sorrel")
  wait(1s)
  expect first.count(css(".fuel-first :checked")) == 2
  second.click("Undo")
  wait(1s)
  for tab in [first, second] {
    expect tab.is_checked("Fuel first at Tamsin Bay")
    expect not tab.is_checked("Fuel first at Port Sorrel")
  }

  second.click("Redo")
  wait(1s)
  expect first.is_checked("Fuel first at Port Sorrel")
}

// Tamsin Bay is then the port that limits her.
fn open_with_tamsin_bay_shallow() -> BrowserTab {
  tab = open_route("A shallow river")
  enter(tab, "Depth at Tamsin Bay", "10.20")
  enter(tab, "Depth at Miller’s Reach", "12")
  refuel_first(tab, "Tamsin Bay", "Fill tanks")
  tab
}

test "fuel that would put her too deep before she discharges lowers the offer" {
  // At 9.70 m she displaces 44,587 t, of which 9,800 t is her own and 1,500 t is fuel.
  tab = open_with_tamsin_bay_shallow()
  expect verdict(tab) == ["33,287 t", "Depth at Tamsin Bay"]
  expect tab.texts(css(".reason, .blame")) == [
    "Refueling first at Tamsin Bay with 33,287 t of cargo, she draws 9.70 m in salt water. "
      + "The port has 10.20 m, and 0.50 m must stay under her keel.",
    "Filling the tanks at Tamsin Bay puts 1,348 t more fuel aboard than she needs at that point.",
  ]
  tab.click("Fuel first at Tamsin Bay")
  expect verdict(tab) == ["34,687 t", "Depth at Tamsin Bay"]
}

test "a suggestion allows for the early fuel, and leaves it ticked" {
  tab = open_with_tamsin_bay_shallow()
  tab.click("Apply: Find 10.50\u{a0}m at Tamsin Bay")
  expect verdict(tab)[0] == "34,825 t"  // At 10.00 m she displaces 46,125 t.
  tab.click("Apply: Take no fuel at Tamsin Bay")
  tab.type("Fuel at Tamsin Bay", "Fill tanks")
  expect verdict(tab)[0] == "34,825 t" and tab.is_checked("Fuel first at Tamsin Bay")
}

test "leasts that don't fit beside the early fuel are refused" {
  tab = open_route("An order in tons")
  enter(tab, "Depth at Tamsin Bay", "7.80")
  refuel_first(tab, "Tamsin Bay", "Fill tanks")

  // At 7.30 m she displaces 37,515 t, of which 11,800 t is her own and 2,000 t is fuel.
  expect verdict(tab) == [
    "No offer",
    "Refueling first at Tamsin Bay, 25,000 t must be aboard, and the depth there has room for 23,715 t.",
  ]
}

test "the fuel has the first half of a discharge, and the cargo has the second" {
  tab = open_with_tamsin_bay_ticked()
  expect shown_at(tab, 425) == ["Refueling at Tamsin Bay", "9.67 m", "2.83 m", "34,501 t", "126 t"]
  expect shown_at(tab, 450)
    == ["Discharging at Tamsin Bay", "9.68 m", "2.82 m", "34,501 t", "152 t"]
  expect story(tab)
    == "She takes on 52 t of fuel and then discharges 6,901 t, which lifts her 1.34 m."
  expect shown_at(tab, 475)[3..] == ["31,051 t", "152 t"]
  expect shown_at(tab, 500) == ["Leaving Tamsin Bay", "8.33 m", "4.17 m", "27,600 t", "152 t"]
}

test "she refuels before she loads" {
  tab = open_route("A shallow river")
  tab.click("Fuel first at Port Sorrel")
  expect verdict(tab)[0] == "34,501 t"
  expect shown_at(tab, 50) == ["Loading at Port Sorrel", "2.99 m", "10.01 m", "0 t", "263 t"]
  expect story(tab)
    == "She takes on 113 t of fuel and then loads 34,501 t, which lowers her 6.84 m."
}

test "full tanks make her deepest at halfway, and the keel and the port's button follow" {
  tab = open_route("An order in tons")
  refuel_first(tab, "Cape Lantern", "Fill tanks")
  expect verdict(tab) == ["55,782 t", "Depth at Amberly"]
  expect shown_at(tab, 400)[..2] == ["Arriving at Cape Lantern", "12.21 m"]
  expect shown_at(tab, 500) == ["Leaving Cape Lantern", "9.27 m", "6.23 m", "35,782 t", "2,000 t"]
  tab.click("Show her at Cape Lantern")
  expect tab.value("Moment of the voyage") == "450"
  expect shown(tab) == ["Discharging at Cape Lantern", "12.52 m", "2.98 m", "55,782 t", "2,000 t"]
  keel = tab.attribute(css(".keel"), "points") else ""
  expect keel.contains(" 400,1221 425,1236 450,1252 475,1090 500,927 ")
}

test "a limit that's met at halfway is shown there" {
  tab = open_with_tamsin_bay_shallow()
  expect shown(tab) == ["Discharging at Tamsin Bay", "9.70 m", "0.50 m", "33,287 t", "1,500 t"]
  expect tab.count(css(".bed.limit")) == 1 and tab.attribute(css(".shoal.limit"), "x") == "400"
  tab.click("Step on")
  expect shown(tab)[0] == "Leaving Tamsin Bay"
}

test "a call that takes no fuel plays as if it weren't ticked" {
  tab = open_route("Too much fuel")
  refuel_first(tab, "Cape Lantern", "Just enough")
  expect verdict(tab)[0] == "60,000 t"
  for (tick, cargo) in [(401, "59,400 t"), (425, "45,000 t"), (450, "30,000 t"), (499, "600 t")] {
    expect shown_at(tab, tick)[0] == "Discharging at Cape Lantern"
    expect shown(tab)[3..] == [cargo, "1,806 t"]
  }

  expect story(tab).starts_with("She discharges 60,000 t, which")
  expect marked(tab).is_empty()
}

test "a call that moves no cargo plays as if it weren't ticked, but the sheet marks its fuel" {
  tab = open_with_tamsin_bay_ticked()
  tab.click("By tons")
  order(tab, "20000")
  expect moves(tab)[2] == "0 t"
  for (tick, fuel) in [(401, "100 t"), (425, "113 t"), (450, "126 t"), (499, "151 t")] {
    expect shown_at(tab, tick)[0] == "Refueling at Tamsin Bay" and shown(tab)[4] == fuel
  }

  expect story(tab) == "She takes on 52 t of fuel, which lowers her 1 cm."
  expect marked(tab).size == 1 and marked(tab)[0].starts_with("Tamsin Bay")
}

test "a call that gets 0 t can't make room for early fuel, and the reason and the sheet say so" {
  tab = open_with_tamsin_bay_shallow()
  tab.click("By tons")
  expect verdict(tab) == ["33,287 t", "Depth at Tamsin Bay"] and moves(tab)[2] == "0 t"
  expect shown(tab) == ["Leaving Tamsin Bay", "9.70 m", "0.50 m", "33,287 t", "1,500 t"]
  expect tab.texts(css(".reason, .blame")) == [
    "Refueling first at Tamsin Bay with 33,287 t of cargo, she draws 9.70 m in salt water. "
      + "The port has 10.20 m, and 0.50 m must stay under her keel.",
    "Filling the tanks at Tamsin Bay puts 1,348 t more fuel aboard than she needs at that point.",
  ]
  expect marked(tab)
    == ["Tamsin Bay 1,855 0 t 100 → 1,500 t Fuel first 9.43 m → 9.70 m 10.20 m salt 0.50 m"]
  tab.click("Fuel first at Tamsin Bay")
  expect verdict(tab)[0] == "34,687 t" and marked(tab).is_empty()
}

test "the sheet marks just the call whose fuel comes first, and its small print says why" {
  tab = open_with_tamsin_bay_ticked()
  expect marked(tab)
    == ["Tamsin Bay 1,855 −6,901 t 100 → 152 t Fuel first 9.67 m → 8.33 m 12.50 m salt 2.82 m"]
  expect tab.has_text(
    css(".small-print"),
    "She discharges before she refuels, except at a call that’s marked “Fuel first”.",
  )
}

test "the sheet has the water under her keel at halfway, and fits a small laptop" {
  tab = open_route("An order in tons")
  refuel_first(tab, "Cape Lantern", "Fill tanks")
  expect marked(tab) == [
    "Cape Lantern 2,991 −20,000 t 100 → 2,000 t Fuel first 12.21 m → 9.27 m 15.50 m salt 2.98 m",
  ]
  tab.resize(1050, 800)
  expect not tab.overflows_horizontally(css("#call-table"))
}
