import test_tabs { css }
import ../helpers { add_port, depth_and_water, open_route, verdict }

with test_tabs

test "ports are added, swapped and removed, down to two" {
  tab = open_route("A shallow river")
  add_port(tab, "Amberly")
  expect tab.value("Depth at Amberly") == "10.50"
  tab.type("Change Miller’s Reach", "Cape Lantern")
  expect tab.value("Depth at Cape Lantern") == "15.50"
    and tab.value("Share at Cape Lantern") == "80"
  expect tab.is_focused("Change Cape Lantern")
  expect verdict(tab) == ["34,943 t", "Depth at Amberly"]  // 35,200 t, less 257 t of fuel.
  for port in ["Amberly", "Halfway Rock", "Tamsin Bay"] { tab.click("Remove {port}") }
  expect tab.is_disabled("Remove Cape Lantern") and tab.count(css(".parts")) == 0
}

test "a removed port keeps the depth that an example gave it" {
  tab = open_route("A shallow river")
  tab.click("Remove Miller’s Reach")
  add_port(tab, "Miller’s Reach")
  expect depth_and_water(tab, "Miller’s Reach") == "9.00 fresh"
  expect tab.texts(css(".usual")) == ["Usually 8.00 m and fresh"]
}
