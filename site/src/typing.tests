// What's typed counts just as it was meant, a key at a time.
import random { Rng }
import test_tabs { BrowserTab, css, open_tab }
import ./helpers { enter, open_by_tons, open_route, ports_called, saved_voyage, verdict }
import ./rules/ports { Port }
import ./rules/voyage { Refuel, Voyage, Work }
import ./rules/water { Water }

with test_tabs

// Unlike `tab.type`, this adds to what's in a field, and doesn't pick a menu's option for it.
fn press_keys(tab: BrowserTab, text: Str) {
  for key in text.chars {
    tab.press(if key == ' ' { "space" } else { "{key}" })
  }
}

fn type_in_menu(tab: BrowserTab, port: Str, name: Str) {
  tab.focus("Change {port}")
  press_keys(tab, name)
  tab.press("tab")
}

test "typing a port's name in a closed menu chooses that port, as one step of Undo" {
  tab = open_route("Too much fuel")
  type_in_menu(tab, "Cape Lantern", "Tamsin")
  expect ports_called(tab)[2] == "Tamsin Bay" and verdict(tab)[0] == "52,817 t"
  tab.click("Undo")
  expect ports_called(tab)[2] == "Cape Lantern" and verdict(tab)[0] == "60,000 t"
  type_in_menu(tab, "Cape Lantern", "Halfway")
  expect ports_called(tab)[2] == "Cape Lantern" and tab.is_enabled("Redo")

  tab.click("A closed hold")
  type_in_menu(tab, "Cape Lantern", "Saint Odile")
  expect ports_called(tab)[1] == "Saint Odile" and verdict(tab)[0] == "59,602 t"
}

// Each entry is a menu on the first call's card, a name in it, and the voyage that it stands for.
fn menu_choices(start: Voyage) -> List<(Text, Text, Voyage)> {
  here = start.calls[0].port
  var choices = List<(Text, Text, Voyage)>()
  for port in Port.all {
    var wanted = copy start
    if start.calls.all(call => call.port != port) { wanted.calls[0].port = port }
    choices.push(("Change {here.title}", port.title.replace("’", "'"), wanted))
  }

  for work in Work.all {
    var wanted = copy start
    wanted.calls[0].work = work
    choices.push(("Cargo at {here.title}", work.label, wanted))
  }

  for refuel in Refuel.all {
    var wanted = copy start
    wanted.calls[0].refuel = refuel
    choices.push(("Fuel at {here.title}", refuel.label, wanted))
  }

  for water in Water.all {
    var wanted = copy start
    wanted.figures.set_water(here, water)
    choices.push(("Water at {here.title}", water.label, wanted))
  }

  choices
}

test "any name that's typed in any menu, open or closed, makes just that choice, in one step" {
  set_time_limit(120s)
  is_open = each(false, true)
  tab = open_route(each("Too much fuel", "Light oats"))
  start = saved_voyage(tab)
  for (menu, name, wanted) in menu_choices(start) {
    tab.focus(menu)
    if is_open { tab.press("space") }
    press_keys(tab, name)
    tab.press("tab")
    expect (name, saved_voyage(tab)) == (name, wanted)
    if wanted != start { tab.click("Undo") }
    expect saved_voyage(tab) == start
  }
}

// In its middle, a short field has its arrows or nothing.
fn double_click_digits(tab: BrowserTab, field: Str) {
  tab.point_at(field, 10.0, tab.bounding_box(field).height / 2.0)
  tab.double_click(field)
}

// Enters a number, has a slip of the keys turned down, and then erases the number that's put back.
fn erase_after_a_slip(tab: BrowserTab, field: Str, tons: Str) {
  enter(tab, field, tons)
  for key in ["end", "e", "tab"] { tab.press(key) }

  expect tab.value(field) == tons
  double_click_digits(tab, field)
  tab.press("backspace")
  expect tab.value(field) == ""
}

const most = "At most at Tamsin Bay"

test "a most that's erased after a slip comes back if the next number is turned down" {
  tab = open_by_tons()
  erase_after_a_slip(tab, most, "8000")
  expect verdict(tab)[0] == "35,600 t"
  press_keys(tab, "700000")
  tab.press("tab")
  expect tab.value(most) == "8000" and tab.screen().contains("less than or equal to 100000")
  tab.reload()
  expect verdict(tab)[0] == "35,600 t"
}

test "a most that's erased after a slip is replaced in one step, by a number or by the blank" {
  tab = open_by_tons()
  for (typed, load) in [("7000", "34,600 t"), ("", "38,066 t")] {
    erase_after_a_slip(tab, most, "8000")
    press_keys(tab, typed)
    tab.press("tab")
    expect verdict(tab)[0] == load and tab.value(most) == typed
    tab.click("Undo")
    expect verdict(tab)[0] == "35,600 t" and tab.value(most) == "8000"
  }
}

test "an order that's erased after a slip stands until Enter is pressed" {
  tab = open_tab("/")
  erase_after_a_slip(tab, "Order", "24000")
  expect verdict(tab)[0] == "24,000 t"
  tab.press("enter")
  expect verdict(tab)[0] == "34,501 t"
}

table Field | section: Str   | label: Str               | highest: Int | may_be_blank: Bool {
  at_least  | "Route"        | "At least at Tamsin Bay" | 100_000      | true
  at_most   | "Route"        | "At most at Tamsin Bay"  | 100_000      | true
  order     | "Ship & cargo" | "Order"                  | 100_000      | true
  reserve   | "Speed & fuel" | "Reserve"                | 2_500        | false
}

fn with_entry(take voyage: Voyage, field: Field, text: Str) -> Voyage {
  match field {
    :at_least => voyage.calls[2].at_least = text.to_int()
    :at_most => voyage.calls[2].at_most = text.to_int()
    :order => voyage.order = text.to_int()
    :reserve => voyage.reserve = text.to_int() else panic("a reserve is never blank")
  }

  voyage
}

type Edit = digits | slip | backspace | erase | double_click_and_erase

// Makes one drawn edit, both in the field and in `text`. Nothing follows an "e", as "1e3" is a
// number.
fn edit_field(tab: BrowserTab, field: Field, edit text: Text, edit rng: Rng) {
  match Edit.all[rng.below(Edit.all.size)] {
    :digits | :slip if text.has('e') => {}
    :digits => {
      digits = ["7", "12", "8000"][rng.below(3)]
      press_keys(tab, digits)
      text.add(digits)
    }
    :slip => {
      tab.press("e")
      text.add("e")
    }
    :backspace => {
      tab.press("backspace")
      text.truncate(max(0, text.size - 1))
    }
    :erase => {
      for key in ["ctrl+a", "backspace"] { tab.press(key) }
      text.clear()
    }
    :double_click_and_erase => {
      double_click_digits(tab, field.label)
      tab.press("backspace")
      text.clear()
    }
  }
}

test "only Enter or leaving a field changes what's saved or Undo, and only for a good entry" {
  set_time_limit(120s)
  field = each(Field.all)
  var rng = random.new(Int(field))
  tab = open_by_tons()
  tab.click(field.section)
  enter(tab, field.label, "800")
  start = saved_voyage(tab)

  // These are the entries that have counted, and what the field holds now.
  var entries: List<Text> = ["800"]
  var text = "800"
  for _ in 0..30 {
    entered = copy entries[entries.size - 1]
    tab.press_in(field.label, "end")
    for _ in 0..rng.between(1, 4) {
      edit_field(tab, field, edit text, edit rng)
      expect saved_voyage(tab) == with_entry(start, field, entered)
    }

    is_good = if text.to_int() is some(number) {
      number <= field.highest
    } else {
      text == "" and field.may_be_blank
    }

    if is_good and text != entered { entries.push(text) }
    if rng.chance(0.4) {
      tab.press("enter")
    } else {
      if rng.chance(0.5) { tab.press("tab") } else { tab.click(css("h1")) }
      text = copy entries[entries.size - 1]
      expect tab.value(field.label) == text
    }

    expect saved_voyage(tab) == with_entry(start, field, entries[entries.size - 1])
  }

  for entered in reverse entries {
    expect saved_voyage(tab) == with_entry(start, field, entered)
    tab.click("Undo")
  }
}
