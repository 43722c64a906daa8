// The figures that were entered for a port, a ship or a cargo are still there when it comes back.
import test_tabs { BrowserTab, css, open_blank_tab, open_tab, wait }
import ./helpers { add_port, enter, open_route, verdict }
import ./rules/voyage_v1

with test_tabs

fn depth_and_water(tab: BrowserTab, port: Str) -> Text {
  "{tab.value("Depth at {port}")} {tab.value("Water at {port}")}"
}

test "Down and then Up in a port's menu keeps its depth" {
  tab = open_route("A shallow river")
  enter(tab, "Depth at Tamsin Bay", "9.50")
  expect verdict(tab)[0] == "31,048 t"
  tab.press_in("Change Tamsin Bay", "down")
  expect tab.is_focused("Change Cape Lantern")
  tab.press("up")
  expect verdict(tab) == ["31,048 t", "Depth at Tamsin Bay"]
}

test "a replaced port keeps its depth and water through a reload, and passes them to no other" {
  tab = open_route("A shallow river")
  enter(tab, "Depth at Tamsin Bay", "9.50")
  tab.type("Water at Tamsin Bay", "Fresh")
  expect verdict(tab)[0] == "30,048 t"
  tab.type("Change Tamsin Bay", "Cape Lantern")
  expect depth_and_water(tab, "Cape Lantern") == "15.50 salt"
  expect tab.value("Share at Cape Lantern") == "20" and verdict(tab)[0] == "34,501 t"

  tab.reload()
  tab.click("Route")
  tab.type("Change Cape Lantern", "Tamsin Bay")
  expect depth_and_water(tab, "Tamsin Bay") == "9.50 fresh"
  expect verdict(tab) == ["30,048 t", "Depth at Tamsin Bay"]
}

test "a removed port keeps the depth that an example gave it" {
  tab = open_route("A shallow river")
  tab.click("Remove Miller’s Reach")
  add_port(tab, "Miller’s Reach")
  expect depth_and_water(tab, "Miller’s Reach") == "9.00 fresh"
  expect tab.texts(css(".usual")) == ["Usually 8.00 m and fresh"]
}

test "a voyage that was saved in the first form has its figures kept too" {
  tab = open_blank_tab()
  tab.store(:local, "voyage", voyage_v1.shallow_river.replace("wheat", "corn"))
  tab.visit("/")
  expect tab.texts(css(".load, .goods")) == ["34,501 t", "of corn"]
  for button in ["Route", "Remove Miller’s Reach"] { tab.click(button) }
  tab.reload()
  tab.click("Route")
  add_port(tab, "Miller’s Reach")
  expect depth_and_water(tab, "Miller’s Reach") == "9.00 fresh"
  expect tab.texts(css(".usual")) == ["Usually 8.00 m and fresh"]
}

test "a fuel stop isn't suggested at a port that was said to be too shallow" {
  tab = open_route("A shallow river")
  tab.click("Remove Miller’s Reach")
  enter(tab, "Depth at Halfway Rock", "9.50")
  tab.click("Remove Halfway Rock")
  expect verdict(tab)[0] == "37,956 t"
  expect tab.texts(css(".suggestions li", showing: "Stop for fuel"))
    == ["Stop for fuel at Saint Odile after Port Sorrel 0.6 more days at sea +125 t Apply"]
  add_port(tab, "Halfway Rock")
  expect tab.value("Depth at Halfway Rock") == "9.50" and verdict(tab)[0] == "30,943 t"
}

test "an example replaces the kept figures, and Undo brings them back" {
  tab = open_route("A shallow river")
  enter(tab, "Depth at Tamsin Bay", "9.50")
  tab.type("Change Tamsin Bay", "Cape Lantern")
  tab.click("A shallow river")
  expect tab.value("Depth at Tamsin Bay") == "12.50" and verdict(tab)[0] == "34,501 t"
  tab.click("Undo")
  tab.type("Change Cape Lantern", "Tamsin Bay")
  expect tab.value("Depth at Tamsin Bay") == "9.50" and verdict(tab)[0] == "31,048 t"
}

fn closed_holds(tab: BrowserTab) -> List<Text> {
  tab.texts(css(".holds label:not(:has(:checked))"))
}

test "a ship that's chosen again has her hold still closed" {
  tab = open_tab("/")
  for button in ["A closed hold", "Prairie Star", "Long Harvest"] { tab.click(button) }
  expect verdict(tab)[0] == "76,000 t" and closed_holds(tab) == ["4"]
}

test "another ship is suggested with her own holds closed" {
  tab = open_tab("/")
  for button in ["A closed hold", "Prairie Star"] { tab.click(button) }
  expect verdict(tab)[0] == "61,614 t" and closed_holds(tab).is_empty()
  expect tab.texts(css(".suggestions li", showing: "Send"))
    == ["Send Long Harvest instead No more time at sea +14,386 t Apply"]
  tab.click("Apply: Send Long Harvest instead")
  expect verdict(tab)[0] == "76,000 t" and closed_holds(tab) == ["4"]
}

test "using every hold opens only the present ship's" {
  tab = open_tab("/")
  for button in ["A closed hold", "Prairie Star", "Use hold 1", "Use hold 2"] { tab.click(button) }
  expect verdict(tab)[0] == "45,500 t"
  tab.click("Long Harvest")
  expect verdict(tab)[0] == "76,000 t" and closed_holds(tab) == ["4"]
  tab.click("Apply: Use every hold")
  expect verdict(tab)[0] == "80,067 t"
  tab.click("Prairie Star")
  expect verdict(tab)[0] == "45,500 t" and closed_holds(tab) == ["1", "2"]
}

// Stores the voyage with one word replaced, as another tab might while this one isn't listening.
fn choose_unheard(tab: BrowserTab, choice: Str, from: Str, to: Str) {
  theirs = tab.stored(:local, "voyage")?.replace("\"{choice}\":\"{from}\"", "\"{choice}\":\"{to}\"")
  expect theirs != tab.stored(:local, "voyage")
  tab.store(:local, "voyage", theirs, is_heard: false)
}

test "a hold is opened or closed in the ship on show, even if another tab has changed ships" {
  (button, closed) = each(("Use hold 2", "2 4"), ("Apply: Use every hold", ""))
  tab = open_tab("/")
  tab.click("A closed hold")
  choose_unheard(tab, "vessel", "long_harvest", "prairie_star")
  tab.click(button)
  expect tab.is_checked("Prairie Star") and closed_holds(tab).is_empty()
  tab.click("Long Harvest")
  expect closed_holds(tab).join(" ") == closed
}

fn factor_and_load(tab: BrowserTab) -> Text {
  "{tab.value("Stowage factor")} for {verdict(tab)[0]}"
}

test "a cargo keeps its stowage factor, and the list still has the usual one" {
  tab = open_tab("/")
  tab.click("Light oats")
  enter(tab, "Stowage factor", "2.20")
  expect factor_and_load(tab) == "2.20 for 5,181 t"
  tab.click("Barley")
  expect factor_and_load(tab) == "1.50 for 7,600 t"
  tab.click("Oats")
  expect factor_and_load(tab) == "2.20 for 5,181 t"
  expect tab.texts(css(".cargoes :checked ~ small")) == ["1.95"]
}

test "a factor is entered for the cargo on show, even if another tab has changed cargoes" {
  tab = open_tab("/")
  tab.click("Light oats")
  choose_unheard(tab, "cargo", "oats", "barley")
  enter(tab, "Stowage factor", "2.20")
  tab.press("tab")
  expect tab.is_checked("Barley") and factor_and_load(tab) == "1.50 for 7,600 t"
  tab.click("Oats")
  expect factor_and_load(tab) == "2.20 for 5,181 t"
}

test "a factor that's half typed doesn't pass to the cargo that another tab chooses" {
  (tab, other_tab) = (open_tab("/"), open_tab("/"))
  tab.click("Light oats")
  tab.type("Stowage factor", "2.20")
  other_tab.click("Barley")
  wait(100ms)
  tab.press("enter")
  tab.press("tab")
  expect tab.is_checked("Barley") and factor_and_load(tab) == "1.50 for 7,600 t"
}
