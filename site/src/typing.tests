// What's typed counts just as it was meant, a key at a time.
import json
import test_tabs { BrowserTab, css, open_tab }
import ./helpers { verdict }
import ./rules/ports { Port }
import ./rules/voyage { Refuel, Voyage, Work }
import ./rules/water { Water }

with test_tabs

fn open_route(example: Str) -> BrowserTab {
  tab = open_tab("/")
  for button in [example, "Route"] { tab.click(button) }

  tab
}

// Unlike `tab.type`, this adds to what's in a field, and doesn't pick a menu's option for it.
fn press_keys(tab: BrowserTab, text: Str) {
  for key in text.chars {
    tab.press(if key == ' ' { "space" } else { "{key}" })
  }
}

fn type_in_menu(tab: BrowserTab, port: Str, name: Str) {
  tab.focus("Change {port}")
  press_keys(tab, name)
  tab.press("tab")
}

fn ports_called(tab: BrowserTab) -> List<Text> {
  tab.texts(css("#call-table tbody tr > :first-child"))
}

test "typing a port's name in a closed menu chooses that port, as one step of Undo" {
  tab = open_route("Too much fuel")
  type_in_menu(tab, "Cape Lantern", "Tamsin")
  expect ports_called(tab)[2] == "Tamsin Bay" and verdict(tab)[0] == "52,817 t"
  tab.click("Undo")
  expect ports_called(tab)[2] == "Cape Lantern" and verdict(tab)[0] == "60,000 t"
  type_in_menu(tab, "Cape Lantern", "Halfway")
  expect ports_called(tab)[2] == "Cape Lantern" and tab.is_enabled("Redo")

  tab.click("A closed hold")
  type_in_menu(tab, "Cape Lantern", "Saint Odile")
  expect ports_called(tab)[1] == "Saint Odile" and verdict(tab)[0] == "59,602 t"
}

fn saved(tab: BrowserTab) -> Voyage {
  json.decode<Voyage>(tab.stored(:local, "voyage") else panic("nothing was saved"))
}

// Each entry is a menu on the first call's card, a name in it, and the voyage that it stands for.
fn menu_choices(start: Voyage) -> List<(Text, Text, Voyage)> {
  here = start.calls[0].port
  var choices = List<(Text, Text, Voyage)>()
  for port in Port.all {
    var wanted = copy start
    if start.calls.all(call => call.port != port) { wanted.calls[0].port = port }
    choices.push(("Change {here.title}", port.title.replace("’", "'"), wanted))
  }

  for work in Work.all {
    var wanted = copy start
    wanted.calls[0].work = work
    choices.push(("Cargo at {here.title}", work.label, wanted))
  }

  for refuel in Refuel.all {
    var wanted = copy start
    wanted.calls[0].refuel = refuel
    choices.push(("Fuel at {here.title}", refuel.label, wanted))
  }

  for water in Water.all {
    var wanted = copy start
    wanted.figures.set_water(here, water)
    choices.push(("Water at {here.title}", water.label, wanted))
  }

  choices
}

test "any name that's typed in any menu, open or closed, makes just that choice, in one step" {
  set_time_limit(120s)
  is_open = each(false, true)
  tab = open_route(each("Too much fuel", "Light oats"))
  start = saved(tab)
  for (menu, name, wanted) in menu_choices(start) {
    tab.focus(menu)
    if is_open { tab.press("space") }
    press_keys(tab, name)
    tab.press("tab")
    expect (name, saved(tab)) == (name, wanted)
    if wanted != start { tab.click("Undo") }
    expect saved(tab) == start
  }
}
