import test_tabs { css }
import ../helpers {
  add_port, depth_and_water, enter, moves, open_route, ports_called, type_in_menu, verdict,
}

with test_tabs

test "ports are added, swapped and removed, down to two" {
  tab = open_route("A shallow river")
  add_port(tab, "Amberly")
  expect tab.value("Depth at Amberly") == "10.50"
  tab.type("Change Miller’s Reach", "Cape Lantern")
  expect tab.value("Depth at Cape Lantern") == "15.50"
    and tab.value("Share at Cape Lantern") == "80"
  expect tab.is_focused("Change Cape Lantern")
  expect verdict(tab) == ["34,943 t", "Depth at Amberly"]  // 35,200 t, less 257 t of fuel.
  for port in ["Amberly", "Halfway Rock", "Tamsin Bay"] { tab.click("Remove {port}") }
  expect tab.is_disabled("Remove Cape Lantern") and tab.count(css(".parts")) == 0
}

test "a removed port keeps the depth that an example gave it" {
  tab = open_route("A shallow river")
  tab.click("Remove Miller’s Reach")
  add_port(tab, "Miller’s Reach")
  expect depth_and_water(tab, "Miller’s Reach") == "9.00 fresh"
  expect tab.texts(css(".usual")) == ["Usually 8.00 m and fresh"]
}

test "calls are put in another order by the keys" {
  tab = open_route("A shallow river")
  tab.press_in(css(".calls li:last-child button:not(.icon)"), "space")
  tab.press("up")
  tab.press("space")
  expect verdict(tab) == ["27,548 t", "Depth at Miller’s Reach"]  // The leg after it burns 52 t.
}

test "a card whose port was changed takes entries for the new port, and can be moved" {
  tab = open_route("A shallow river")
  tab.click("By tons")
  tab.type("Change Miller’s Reach", "Cape Lantern")
  enter(tab, "At least at Cape Lantern", "7000")
  enter(tab, "Depth at Cape Lantern", "14")
  tab.press_in("Move Cape Lantern", "space")
  for key in ["up", "space"] { tab.press(key) }

  expect tab.texts(css("#call-table tbody tr:nth-child(3) > :is(:nth-child(1), :nth-child(6))"))
    == ["Cape Lantern", "14.00 m salt"]
  expect moves(tab)[2] == "−7,000 t"
}

test "a card can be moved once a change of its port has been undone" {
  tab = open_route("A shallow river")
  type_in_menu(tab, "Tamsin Bay", "Cape")
  expect ports_called(tab)[2] == "Cape Lantern"
  tab.click("Undo")
  tab.press_in("Move Tamsin Bay", "space")
  for key in ["down", "space"] { tab.press(key) }

  expect ports_called(tab)[2..] == ["Miller’s Reach", "Tamsin Bay"]
  expect tab.value("Share at Tamsin Bay") == "20" and verdict(tab)[0] == "27,548 t"
}
