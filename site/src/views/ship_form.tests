import test_tabs { BrowserTab, css, open_tab, wait }
import ../helpers { closed_holds, enter, verdict }

with test_tabs

test "closing holds takes their room away, and another ship has hers open" {
  tab = open_tab("/")
  tab.click("Light oats")
  tab.click("Use hold 1")
  expect verdict(tab) == ["4,153 t", "Hold volume"]
  tab.click("Use hold 2")
  tab.click("Use hold 3")
  expect verdict(tab) == ["No offer", "Every hold is closed."]
  expect tab.texts(css(".viewer h2")) == ["Waiting at Amberly"]
  tab.click("Use hold 1")
  expect verdict(tab)[0] == "1,692 t"
  tab.click("Marigold")
  expect verdict(tab)[0] == "25,126 t" and tab.is_checked("Use hold 2")
}

test "a ship that's chosen again has her hold still closed" {
  tab = open_tab("/")
  for button in ["A closed hold", "Prairie Star", "Long Harvest"] { tab.click(button) }
  expect verdict(tab)[0] == "76,000 t" and closed_holds(tab) == ["4"]
}

// Stores the voyage with one word replaced, as another tab might while this one isn't listening.
fn choose_unheard(tab: BrowserTab, choice: Str, from: Str, to: Str) {
  theirs = tab.stored(:local, "voyage")?.replace("\"{choice}\":\"{from}\"", "\"{choice}\":\"{to}\"")
  expect theirs != tab.stored(:local, "voyage")
  tab.store(:local, "voyage", theirs, is_heard: false)
}

test "a hold is opened or closed in the ship on show, even if another tab has changed ships" {
  (button, closed) = each(("Use hold 2", "2 4"), ("Apply: Use every hold", ""))
  tab = open_tab("/")
  tab.click("A closed hold")
  choose_unheard(tab, "vessel", "long_harvest", "prairie_star")
  tab.click(button)
  expect tab.is_checked("Prairie Star") and closed_holds(tab).is_empty()
  tab.click("Long Harvest")
  expect closed_holds(tab).join(" ") == closed
}

test "a cargo brings its stowage factor, which can then be changed" {
  tab = open_tab("/")
  tab.click("Oats")
  expect tab.value("Stowage factor") == "1.95"
  expect verdict(tab) == ["25,126 t", "Hold volume"]
  enter(tab, "Stowage factor", "2")
  expect verdict(tab) == ["24,500 t", "Hold volume"]
}

fn factor_and_load(tab: BrowserTab) -> Text {
  "{tab.value("Stowage factor")} for {verdict(tab)[0]}"
}

test "a cargo keeps its stowage factor, and the list still has the usual one" {
  tab = open_tab("/")
  tab.click("Light oats")
  enter(tab, "Stowage factor", "2.20")
  expect factor_and_load(tab) == "2.20 for 5,181 t"
  tab.click("Barley")
  expect factor_and_load(tab) == "1.50 for 7,600 t"
  tab.click("Oats")
  expect factor_and_load(tab) == "2.20 for 5,181 t"
  expect tab.texts(css(".cargoes :checked ~ small")) == ["1.95"]
}

test "a factor is entered for the cargo on show, even if another tab has changed cargoes" {
  tab = open_tab("/")
  tab.click("Light oats")
  choose_unheard(tab, "cargo", "oats", "barley")
  enter(tab, "Stowage factor", "2.20")
  tab.press("tab")
  expect tab.is_checked("Barley") and factor_and_load(tab) == "1.50 for 7,600 t"
  tab.click("Oats")
  expect factor_and_load(tab) == "2.20 for 5,181 t"
}

test "a factor that's half typed doesn't pass to the cargo that another tab chooses" {
  (tab, other_tab) = (open_tab("/"), open_tab("/"))
  tab.click("Light oats")
  tab.type("Stowage factor", "2.20")
  other_tab.click("Barley")
  wait(100ms)
  tab.press("enter")
  tab.press("tab")
  expect tab.is_checked("Barley") and factor_and_load(tab) == "1.50 for 7,600 t"
}
