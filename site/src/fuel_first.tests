// The fuel barge comes alongside before the hatches are opened.
import test_tabs { BrowserTab, css, open_tab, wait }
import ./helpers { enter, verdict }

with test_tabs

fn open_route(example: Str) -> BrowserTab {
  tab = open_tab("/")
  for button in [example, "Route"] { tab.click(button) }

  tab
}

fn refuel_first(tab: BrowserTab, port: Str, choice: Str) {
  tab.type("Fuel at {port}", choice)
  tab.click("Fuel first at {port}")
}

fn open_with_tamsin_bay_ticked() -> BrowserTab {
  tab = open_route("A shallow river")
  refuel_first(tab, "Tamsin Bay", "Just enough")
  tab
}

test "only a call that moves cargo and may take fuel has the checkbox, which starts off" {
  tab = open_route("A shallow river")
  expect tab.texts(css(".fuel-first")) == ["Fuel first"]
  expect not tab.is_checked("Fuel first at Port Sorrel")
  tab.type("Fuel at Tamsin Bay", "Just enough")
  expect tab.count(css(".fuel-first")) == 2 and not tab.is_checked("Fuel first at Tamsin Bay")
  tab.click("Fuel first at Tamsin Bay")
  expect verdict(tab) == ["34,501 t", "Depth at Miller’s Reach"]
  tab.type("Cargo at Tamsin Bay", "No cargo")
  expect tab.count(css(".fuel-first")) == 1
  tab.type("Cargo at Tamsin Bay", "Discharge")
  expect tab.is_checked("Fuel first at Tamsin Bay")
}

test "the tick is kept while hidden, through a reload and a change of port, and by Undo" {
  tab = open_with_tamsin_bay_ticked()
  tab.type("Fuel at Tamsin Bay", "No fuel")
  expect not tab.is_visible("Fuel first at Tamsin Bay")
  tab.reload()
  tab.click("Route")
  tab.type("Fuel at Tamsin Bay", "Just enough")
  expect tab.is_checked("Fuel first at Tamsin Bay")
  tab.type("Change Tamsin Bay", "Cape Lantern")
  expect tab.is_checked("Fuel first at Cape Lantern")
  tab.click("Light oats")
  expect tab.count(css(".fuel-first")) == 1 and tab.count(css(".fuel-first :checked")) == 0
  tab.click("Undo")
  expect tab.is_checked("Fuel first at Cape Lantern")
}

test "two tabs each keep the other's ticks, and Undo and Redo reach both" {
  first = open_with_tamsin_bay_ticked()
  second = open_tab("/")
  second.click("Route")
  second.click("Fuel first at Port Sorrel")
  wait(1s)
  expect first.count(css(".fuel-first :checked")) == 2
  second.click("Undo")
  wait(1s)
  for tab in [first, second] {
    expect tab.is_checked("Fuel first at Tamsin Bay")
    expect not tab.is_checked("Fuel first at Port Sorrel")
  }

  second.click("Redo")
  wait(1s)
  expect first.is_checked("Fuel first at Port Sorrel")
}

// Tamsin Bay is then the port that limits her.
fn open_with_tamsin_bay_shallow() -> BrowserTab {
  tab = open_route("A shallow river")
  enter(tab, "Depth at Tamsin Bay", "10.20")
  enter(tab, "Depth at Miller’s Reach", "12")
  refuel_first(tab, "Tamsin Bay", "Fill tanks")
  tab
}

test "fuel that would put her too deep before she discharges lowers the offer" {
  // At 9.70 m she displaces 44,587 t, of which 9,800 t is her own and 1,500 t is fuel.
  tab = open_with_tamsin_bay_shallow()
  expect verdict(tab) == ["33,287 t", "Depth at Tamsin Bay"]
  expect tab.texts(css(".reason, .blame")) == [
    "Refueling first at Tamsin Bay with 33,287 t of cargo, she draws 9.70 m in salt water. "
      + "The port has 10.20 m, and 0.50 m must stay under her keel.",
    "Filling the tanks at Tamsin Bay puts 1,348 t more fuel aboard than she needs at that point.",
  ]
  tab.click("Fuel first at Tamsin Bay")
  expect verdict(tab) == ["34,687 t", "Depth at Tamsin Bay"]
}

test "a suggestion allows for the early fuel, and leaves it ticked" {
  tab = open_with_tamsin_bay_shallow()
  tab.click("Apply: Find 10.50\u{a0}m at Tamsin Bay")
  expect verdict(tab)[0] == "34,825 t"  // At 10.00 m she displaces 46,125 t.
  tab.click("Apply: Take no fuel at Tamsin Bay")
  tab.type("Fuel at Tamsin Bay", "Fill tanks")
  expect verdict(tab)[0] == "34,825 t" and tab.is_checked("Fuel first at Tamsin Bay")
}

test "leasts that don't fit beside the early fuel are refused" {
  tab = open_route("An order in tons")
  enter(tab, "Depth at Tamsin Bay", "7.80")
  refuel_first(tab, "Tamsin Bay", "Fill tanks")

  // At 7.30 m she displaces 37,515 t, of which 11,800 t is her own and 2,000 t is fuel.
  expect verdict(tab) == [
    "No offer",
    "Refueling first at Tamsin Bay, 25,000 t must be aboard, and the depth there has room for 23,715 t.",
  ]
}
