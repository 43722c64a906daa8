import test_tabs { css }
import ../helpers { add_port, enter, moves, open_route, verdict }

with test_tabs

test "a port's depth, its water and the clearance each move its limit" {
  tab = open_route("A shallow river")
  enter(tab, "Depth at Miller’s Reach", "9.2")
  expect verdict(tab)[0] == "35,751 t"  // Each centimeter is 50 t there, or 62.5 t of the load.
  enter(tab, "Keel clearance", "1.1")
  expect verdict(tab)[0] == "32,001 t"
  tab.type("Water at Miller’s Reach", "Salt")
  expect verdict(tab)[0] == "33,109 t"  // 35,500 m³ floats 887 t more.
}

test "discharging more before the river moves the limit to the load line" {
  tab = open_route("A shallow river")
  enter(tab, "Share at Tamsin Bay", "80")
  expect tab.texts(css(".parts")) == ["of 160 parts", "of 160 parts"]

  // She leaves Halfway Rock with 309 t of fuel.
  expect verdict(tab) == ["38,066 t", "The load line"]
}

test "a route with no fuel, or no loading, is refused in words" {
  tab = open_route("A shallow river")
  tab.type("Fuel at Port Sorrel", "No fuel")
  expect verdict(tab)[1]
    == "She is 113 t of fuel short of reaching Halfway Rock with the 100 t reserve."
  tab.type("Cargo at Port Sorrel", "No cargo")
  expect verdict(tab)[1] == "No port loads cargo. Set one of the calls to Load."
}

test "ports are added, swapped and removed, down to two" {
  tab = open_route("A shallow river")
  add_port(tab, "Amberly")
  expect tab.value("Depth at Amberly") == "10.50"
  tab.type("Change Miller’s Reach", "Cape Lantern")
  expect tab.value("Depth at Cape Lantern") == "15.50"
    and tab.value("Share at Cape Lantern") == "80"
  expect tab.is_focused("Change Cape Lantern")
  expect verdict(tab) == ["34,943 t", "Depth at Amberly"]  // 35,200 t, less 257 t of fuel.
  for port in ["Amberly", "Halfway Rock", "Tamsin Bay"] { tab.click("Remove {port}") }
  expect tab.is_disabled("Remove Cape Lantern") and tab.count(css(".parts")) == 0
}

test "calls are put in another order by the keys" {
  tab = open_route("A shallow river")
  tab.press_in(css(".calls li:last-child button:not(.icon)"), "space")
  tab.press("up")
  tab.press("space")
  expect verdict(tab) == ["27,548 t", "Depth at Miller’s Reach"]  // The leg after it burns 52 t.
}

test "a card whose port was changed takes entries for the new port, and can be moved" {
  tab = open_route("A shallow river")
  tab.click("By tons")
  tab.type("Change Miller’s Reach", "Cape Lantern")
  enter(tab, "At least at Cape Lantern", "7000")
  enter(tab, "Depth at Cape Lantern", "14")
  tab.press_in("Move Cape Lantern", "space")
  for key in ["up", "space"] { tab.press(key) }

  expect tab.texts(css("#call-table tbody tr:nth-child(3) > :is(:nth-child(1), :nth-child(6))"))
    == ["Cape Lantern", "14.00 m salt"]
  expect moves(tab)[2] == "−7,000 t"
}

test "a port that's too shallow for the empty ship has her aground" {
  tab = open_route("A shallow river")
  enter(tab, "Depth at Port Sorrel", "2")

  // She has 50 t of fuel to spare, but would be aground without it.
  expect tab.texts(css(".load, .reason, .blame")) == [
    "No offer",
    "Port Sorrel allows a draft of 1.50 m. With 150 t of fuel and no cargo, she already draws 2.97 m.",
  ]
  expect tab.is_visible("Aground")
}

test "a fill that leaves her too deep for a port is named in the refusal" {
  tab = open_route("A shallow river")
  enter(tab, "Depth at Miller’s Reach", "3.7")
  expect verdict(tab)[0] == "1,376 t"
  tab.type("Fuel at Miller’s Reach", "Fill tanks")
  expect tab.texts(css(".load, .reason, .blame")) == [
    "No offer",
    "Miller’s Reach allows a draft of 3.20 m. With 1,500 t of fuel and no cargo, she already draws 3.26 m.",
    "Filling the tanks at Miller’s Reach puts 1,400 t more fuel aboard than she needs at that point.",
  ]
}

test "the first port that discharges too early is named" {
  tab = open_route("A shallow river")
  tab.type("Cargo at Halfway Rock", "Discharge")
  tab.type("Cargo at Miller’s Reach", "Load")
  expect verdict(tab)[1]
    == "Halfway Rock discharges before the loading is over. Put the loading ports first."
}

test "two fills share the blame, until each is given up" {
  tab = open_route("Too much fuel")
  tab.type("Fuel at Kestrel Sound", "Fill tanks")
  enter(tab, "Depth at Cape Lantern", "12")

  // At 11.50 m she carries 51,545 t. The first leg burns 124 t, so that's all the second fill
  // takes.
  expect tab.texts(css(".load, .blame")) == [
    "49,739 t",
    "She has 1,706 t more fuel aboard than she needs at that point. "
      + "Filling the tanks at Halfway Rock accounts for 124 t. "
      + "Filling the tanks at Kestrel Sound accounts for 1,582 t.",
  ]
  tab.type("Fuel at Halfway Rock", "Just enough")
  expect tab.texts(css(".load, .blame")) == [
    "49,863 t",
    "Filling the tanks at Kestrel Sound puts 1,582 t more fuel aboard than she needs at that point.",
  ]
  tab.type("Fuel at Kestrel Sound", "Just enough")
  expect tab.texts(css(".load, .blame")) == ["51,445 t"]
}

test "a fill that took nothing is named last, after the choices that share the blame" {
  tab = open_route("A shallow river")
  tab.click("Remove Miller’s Reach")
  for port in ["Port Sorrel", "Halfway Rock"] { tab.type("Fuel at {port}", "Fill tanks") }
  enter(tab, "Depth at Tamsin Bay", "10.00")
  tab.click("Speed & fuel")
  enter(tab, "Starting fuel", "1500")
  expect tab.texts(css(".load, .blame")) == [
    "32,419 t",
    "She has 1,243 t more fuel aboard than she needs at that point. "
      + "Filling the tanks at Halfway Rock accounts for 163 t. "
      + "Starting with 1,500 t accounts for 1,080 t. "
      + "Filling the tanks at Port Sorrel would do so too.",
  ]
}
