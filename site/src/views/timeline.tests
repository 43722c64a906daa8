import test_tabs { BrowserTab, css, open_tab, wait }
import ../helpers {
  open_route, open_with_tamsin_bay_shallow, refuel_first, shown, shown_at, verdict,
}

with test_tabs

fn moment(tab: BrowserTab) -> Text { tab.texts(css(".viewer h2")).join("") }

test "each port's button shows her at her deepest there, and the steps go stage by stage" {
  tab = open_tab("/")
  tab.click("Show her at Port Sorrel")
  expect moment(tab) == "Leaving Port Sorrel"

  // She weighs 44,564 t, and a centimeter of brackish water floats 50.6 t.
  expect tab.texts(css(".readings dd")) == ["9.81 m", "3.19 m", "34,501 t", "263 t", "1,012 kg/m³"]
  tab.click("Step on")
  expect tab.texts(css(".readings dd")) == ["9.67 m", "6.33 m", "34,501 t", "100 t", "1,025 kg/m³"]
  for _ in 0..4 { tab.click("Step back") }
  expect moment(tab) == "Arriving at Port Sorrel"
  tab.click("Show her at Tamsin Bay")
  expect moment(tab) == "Arriving at Tamsin Bay"
  tab.click("To limit")
  expect moment(tab) == "Arriving at Miller’s Reach"
}

test "full tanks make her deepest at halfway, and the keel and the port's button follow" {
  tab = open_route("An order in tons")
  refuel_first(tab, "Cape Lantern", "Fill tanks")
  expect verdict(tab) == ["55,782 t", "Depth at Amberly"]
  expect shown_at(tab, 400)[..2] == ["Arriving at Cape Lantern", "12.21 m"]
  expect shown_at(tab, 500) == ["Leaving Cape Lantern", "9.27 m", "6.23 m", "35,782 t", "2,000 t"]
  tab.click("Show her at Cape Lantern")
  expect tab.value("Moment of the voyage") == "450"
  expect shown(tab) == ["Discharging at Cape Lantern", "12.52 m", "2.98 m", "55,782 t", "2,000 t"]
  keel = tab.attribute(css(".keel"), "points") else ""
  expect keel.contains(" 400,1221 425,1236 450,1252 475,1090 500,927 ")
}

test "a limit that's met at halfway is shown there" {
  tab = open_with_tamsin_bay_shallow()
  expect shown(tab) == ["Discharging at Tamsin Bay", "9.70 m", "0.50 m", "33,287 t", "1,500 t"]
  expect tab.count(css(".bed.limit")) == 1 and tab.attribute(css(".shoal.limit"), "x") == "400"
  tab.click("Step on")
  expect shown(tab)[0] == "Leaving Tamsin Bay"
}

test "in the middle of a leg she's in salt water, with half of its fuel burned" {
  tab = open_tab("/")
  tab.type("Moment of the voyage", "550")
  expect moment(tab) == "At sea, bound for Miller’s Reach"
  expect tab.texts(css(".readings dd"))
    == ["8.33 m", "Open sea", "27,600 t", "126 t", "1,025 kg/m³"]
}

test "sailing starts at the first port, pauses, goes on and stops at the end" {
  set_time_limit(120s)
  tab = open_tab("/")
  tab.set_frame_rate(10)
  tab.click("Sail the voyage")
  wait(1s)
  tab.click("Pause")
  wait(10s)
  expect moment(tab) == "Loading at Port Sorrel"
  tab.click("Sail the voyage")
  wait(3s)
  expect moment(tab) == "At sea, bound for Halfway Rock"
  wait(25s)
  expect moment(tab) == "Leaving Miller’s Reach" and tab.is_visible("Sail the voyage")
}

test "a shorter route or a refusal stops her under way" {
  tab = open_tab("/")
  tab.type("Moment of the voyage", "650")
  tab.click("Sail the voyage")
  tab.click("Light oats")
  wait(1s)
  expect moment(tab) == "Leaving Amberly"
  tab.click("Sail the voyage")
  for hold in 1..=3 { tab.click("Use hold {hold}") }
  wait(1s)
  expect moment(tab) == "Waiting at Amberly"
  tab.click("Use hold 1")
  expect tab.is_visible("Sail the voyage")
}

test "the profile has her keel at each stage, and marks the port that limits her" {
  tab = open_tab("/")
  points = tab.attribute(css(".keel"), "points") else ""
  for point in [" 100,981 ", " 200,967 ", " 600,850 "] { expect points.contains(point) }
  expect tab.attribute(css(".shoal.limit"), "x") == "600"
  expect tab.attribute(css(".shoal.limit"), "y") == "900"
}

test "the profile marks the load line at the call where it limits her, and only then" {
  tab = open_tab("/")
  expect tab.count(css(".track .load-line")) == 0
  tab.click("Too much fuel")
  expect tab.attribute(css(".track .limit"), "d") == "M200 1320 h100"  // This is Halfway Rock.
  tab.click("Light oats")
  expect tab.count(css(".track .limit")) == 0
}
