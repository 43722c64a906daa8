// What's typed counts just as it was meant, a key at a time.
import test_tabs { BrowserTab, css, open_tab }
import ./helpers { verdict }

with test_tabs

fn open_route(example: Str) -> BrowserTab {
  tab = open_tab("/")
  for button in [example, "Route"] { tab.click(button) }

  tab
}

// Unlike `tab.type`, this adds to what's in a field, and doesn't pick a menu's option for it.
fn press_keys(tab: BrowserTab, text: Str) {
  for key in text.chars {
    tab.press(if key == ' ' { "space" } else { "{key}" })
  }
}

fn type_in_menu(tab: BrowserTab, port: Str, name: Str) {
  tab.focus("Change {port}")
  press_keys(tab, name)
  tab.press("tab")
}

fn ports_called(tab: BrowserTab) -> List<Text> {
  tab.texts(css("#call-table tbody tr > :first-child"))
}

test "typing a port's name in a closed menu chooses that port, as one step of Undo" {
  tab = open_route("Too much fuel")
  type_in_menu(tab, "Cape Lantern", "Tamsin")
  expect ports_called(tab)[2] == "Tamsin Bay" and verdict(tab)[0] == "52,817 t"
  tab.click("Undo")
  expect ports_called(tab)[2] == "Cape Lantern" and verdict(tab)[0] == "60,000 t"
  type_in_menu(tab, "Cape Lantern", "Halfway")
  expect ports_called(tab)[2] == "Cape Lantern" and tab.is_enabled("Redo")

  tab.click("A closed hold")
  type_in_menu(tab, "Cape Lantern", "Saint Odile")
  expect ports_called(tab)[1] == "Saint Odile" and verdict(tab)[0] == "59,602 t"
}
