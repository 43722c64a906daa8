import json
import random
import test_tabs { BrowserTab, css, open_blank_tab, open_tab, wait }
import ./helpers {
  add_port, depth_and_water, enter, open_by_tons, open_route, open_with_tamsin_bay_ticked, order,
  saved_voyage, verdict,
}
import ./rules/ports { Depth }
import ./rules/voyage_v1

with test_tabs

test "the voyage is still there after a reload" {
  tab = open_tab("/")
  tab.click("Oats")
  tab.click("Use hold 1")
  tab.reload()
  expect verdict(tab) == ["20,921 t", "Hold volume"]
}

test "Undo brings back a voyage that an example replaced, even if that was pressed twice" {
  tab = open_tab("/")
  expect tab.is_disabled("Undo")
  tab.click("Oats")
  tab.double_click("Too much fuel")
  tab.click("Undo")
  expect verdict(tab)[0] == "25,126 t" and tab.is_checked("Oats") and tab.is_checked("Marigold")
  tab.click("Redo")
  expect verdict(tab)[0] == "60,000 t" and tab.is_disabled("Redo")
}

test "an example replaces the kept figures, and Undo brings them back" {
  tab = open_route("A shallow river")
  enter(tab, "Depth at Tamsin Bay", "9.50")
  tab.type("Change Tamsin Bay", "Cape Lantern")
  tab.click("A shallow river")
  expect tab.value("Depth at Tamsin Bay") == "12.50" and verdict(tab)[0] == "34,501 t"
  tab.click("Undo")
  tab.type("Change Cape Lantern", "Tamsin Bay")
  expect tab.value("Depth at Tamsin Bay") == "9.50" and verdict(tab)[0] == "31,048 t"
}

test "a slide through several speeds is undone at once" {
  tab = open_tab("/")
  tab.click("Speed & fuel")
  for knots in ["12.5", "12", "11.5"] { tab.type("Speed", knots) }
  tab.click("Undo")
  expect tab.is_visible("13.0\u{a0}knots") and tab.is_disabled("Undo")
}

test "two tabs build on each other's changes, and neither can undo the other's" {
  (first, second) = (open_tab("/"), open_tab("/"))
  first.click("Oats")
  second.click("Use hold 1")
  wait(1s)
  expect verdict(first)[0] == "20,921 t" and verdict(second)[0] == "20,921 t"
  expect first.is_disabled("Undo")
}

test "two tabs build on each other's tons, which follow Undo and Redo" {
  (first, second) = (open_by_tons(), open_tab("/"))
  second.click("Route")
  enter(first, "At most at Tamsin Bay", "8000")
  enter(second, "At least at Tamsin Bay", "7000")
  enter(second, "At most at Miller’s Reach", "20000")
  second.click("Undo")
  wait(1s)
  expect verdict(first)[0] == "35,600 t" and first.value("At least at Tamsin Bay") == "7000"
  second.click("Redo")
  wait(1s)
  expect verdict(first)[0] == "28,000 t"
}

test "an order follows Undo and Redo, reaches another tab, and lasts until an example is opened" {
  (tab, other) = (open_tab("/"), open_tab("/"))
  order(tab, "30000", more_or_less: "5")
  tab.click("Undo")
  expect verdict(tab)[0] == "30,000 t"
  tab.click("Undo")
  expect verdict(tab)[0] == "34,501 t" and tab.value("Order") == ""
  for _ in 0..2 { tab.click("Redo") }
  wait(1s)
  expect (other.value("Order"), other.value("More or less")) == ("30000", "5")
  tab.reload()
  expect verdict(tab) == ["31,500 t", "The order"]
  tab.click("A shallow river")
  expect (tab.value("Order"), tab.value("More or less")) == ("", "0")
}

test "two tabs each keep the other's ticks, and Undo and Redo reach both" {
  first = open_with_tamsin_bay_ticked()
  second = open_tab("/")
  second.click("Route")
  second.click("Fuel first at Port Sorrel")
  wait(1s)
  expect first.count(css(".fuel-first :checked")) == 2
  second.click("Undo")
  wait(1s)
  for tab in [first, second] {
    expect tab.is_checked("Fuel first at Tamsin Bay")
    expect not tab.is_checked("Fuel first at Port Sorrel")
  }

  second.click("Redo")
  wait(1s)
  expect first.is_checked("Fuel first at Port Sorrel")
}

test "a voyage that was saved in the first form has its figures kept too" {
  tab = open_blank_tab()
  tab.store(:local, "voyage", voyage_v1.shallow_river.replace("wheat", "corn"))
  tab.visit("/")
  expect tab.texts(css(".load, .goods")) == ["34,501 t", "of corn"]
  for button in ["Route", "Remove Miller’s Reach"] { tab.click(button) }
  tab.reload()
  tab.click("Route")
  add_port(tab, "Miller’s Reach")
  expect depth_and_water(tab, "Miller’s Reach") == "9.00 fresh"
  expect tab.texts(css(".usual")) == ["Usually 8.00 m and fresh"]
}

test "a saved voyage that breaks the rules is set aside, and the page says so" {
  tab = open_tab("/")
  tab.click("Light oats")
  enter(tab, "Stowage factor", "2.25")
  good = tab.stored(:local, "voyage") else panic("nothing was saved")
  for bad in [good.replace("northwick", "amberly"), good.replace("2.25", "0"), "junk"] {
    tab.store(:local, "voyage", bad)
    tab.reload()
    expect verdict(tab)[0] == "34,501 t" and tab.has_text(css(".answer"), "couldn’t be read")
  }
}

// What another tab would store, on entering this depth.
fn stored_with(tab: BrowserTab, port: Port, depth: Depth) -> Text {
  var theirs = saved_voyage(tab)
  theirs.figures.set_depth(port, depth)
  json.encode(theirs)
}

test "Undo doesn't erase another tab's voyage that this tab hasn't heard of" {
  tab = open_tab("/")
  tab.click("Light oats")
  theirs = stored_with(tab, :northwick, 5.25)
  tab.store(:local, "voyage", theirs, is_heard: false)
  tab.click("Undo")
  expect tab.stored(:local, "voyage") == theirs
}

type Control = example | choice | field | slider | suggestion | undo | redo

fn operate(tab: BrowserTab, control: Control) {
  match control {
    :example => tab.click("Light oats")
    :choice => tab.click("Use hold 1")
    :field => enter(tab, "Stowage factor", "2")
    :slider => {
      tab.click("Speed & fuel")
      tab.type("Speed", "10")
    }
    :suggestion => tab.click("Apply: Take just enough fuel at Halfway Rock")
    :undo => tab.click("Undo")
    :redo => tab.click("Redo")
  }
}

test "no control loses a depth that was saved while this tab wasn't listening" {
  set_time_limit(120s)
  control = each(Control.all)
  tab = open_tab("/")
  for button in ["Too much fuel", "Oats", "Undo"] { tab.click(button) }
  theirs = stored_with(tab, :cape_lantern, 12.34)
  tab.store(:local, "voyage", theirs, is_heard: false)

  // Only an example is meant to replace the whole voyage.
  operate(tab, control)
  expect tab.stored(:local, "voyage")?.contains("12.34") == (control != :example)
  if tab.is_enabled("Undo") { tab.click("Undo") }
  expect tab.stored(:local, "voyage") == theirs and tab.is_disabled("Undo")
}

// Drags the slider's thumb through these points, each a fraction of the way along it.
fn drag_speed(tab: BrowserTab, points: [F64]) {
  box = tab.bounding_box("Speed")
  for at, point in points {
    tab.point_at("Speed", 8.0 + point * (box.width - 16.0), box.height / 2.0)
    if at == 0 { tab.pointer_down() }
  }

  tab.pointer_up()
}

test "Undo goes back to the speed that an earlier drag chose" {
  tab = open_tab("/")
  tab.click("Speed & fuel")
  drag_speed(tab, [0.67, 0.5, 0.0])
  drag_speed(tab, [0.0, 0.5, 1.0])
  expect tab.value("Speed") == "15"
  tab.click("Undo")
  expect tab.value("Speed") == "9"
}

type Gesture = drag | arrow_keys | other_change | undo | redo

test "Undo and Redo walk through just the voyages that were settled on" {
  set_time_limit(120s)
  tab = open_tab("/")
  tab.click("Speed & fuel")

  // Each pair is a speed and a reserve.
  var settled: List<(Int, Int)> = [(13, 100)]
  var at = 0, rng = random.new(1)
  for _ in 0..60 {
    (knots, reserve) = settled[at]
    var next = (knots, reserve)
    wanted = [9, 12, 15][rng.below(3)]
    match Gesture.all[rng.below(Gesture.all.size)] {
      :drag => {
        drag_speed(tab, [knots, 11, wanted].map(speed => F64(speed - 9) / 6.0))
        next = (wanted, reserve)
      }
      :arrow_keys => {
        tab.press_in("Speed", "home")
        for _ in 0..2 * (wanted - 9) { tab.press("right") }
        tab.press("tab")
        next = (wanted, reserve)
      }
      :other_change => {
        enter(tab, "Reserve", "{reserve - 1}")
        next = (knots, reserve - 1)
      }
      :undo => if at > 0 {
        tab.click("Undo")
        at -= 1
      }
      :redo => if at < settled.size - 1 {
        tab.click("Redo")
        at += 1
      }
    }

    if next != (knots, reserve) {
      at += 1
      settled.truncate(at)
      settled.push(next)
    }

    expect (tab.value("Speed"), tab.value("Reserve")) == ("{settled[at].0}", "{settled[at].1}")
    expect tab.is_enabled("Undo") == (at > 0) and tab.is_enabled("Redo") == (at < settled.size - 1)
  }
}
