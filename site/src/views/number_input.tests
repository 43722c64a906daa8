// What counts as an entry in each of the page's number fields, and when.
import random { Rng }
import test_tabs { BrowserTab, css, open_tab }
import ../helpers { enter, open_by_tons, open_route, order, press_keys, saved_voyage, verdict }
import ../rules/cargoes { Stowage }
import ../rules/voyage { Voyage }

with test_tabs

test "a field's range is its type's, in steps of the last decimal place" {
  expect range_of<CargoTons> == Range { least: 1.0, most: 100_000.0, step: none }
  expect range_of<Stowage> == Range { least: 0.3, most: 3.0, step: 0.01 }
  expect read_range(fields.shape<Int>()) is none
}

// Enters each text, and leaves the field, which has to go back to its last good entry.
fn expect_turned_down(tab: BrowserTab, field: Str, texts: [Str], back_to: Str) {
  (saved, answer) = (saved_voyage(tab), verdict(tab))
  for text in texts {
    enter(tab, field, text)
    tab.press("tab")
    expect (text, tab.value(field)) == (text, back_to)
    expect saved_voyage(tab) == saved and verdict(tab) == answer
  }
}

fn load_with(tab: BrowserTab, field: Str, text: Str) -> Text {
  enter(tab, field, text)
  verdict(tab)[0]
}

test "a keel clearance is from 0 to 2 m, in whole centimeters" {
  (tab, field) = (open_route("A shallow river"), "Keel clearance")
  expect load_with(tab, field, "2") == "25,126 t" and load_with(tab, field, "0") == "37,626 t"
  expect_turned_down(tab, field, ["2.01", "-0.01", "0.005", ""], back_to: "0.00")
}

test "a share is from 1 to 100" {
  (tab, field) = (open_route("A shallow river"), "Share at Tamsin Bay")
  expect load_with(tab, field, "100") == "38,066 t" and load_with(tab, field, "1") == "27,946 t"
  expect_turned_down(tab, field, ["101", "0", ""], back_to: "1")
}

test "a depth is from 2 to 25 m, in whole centimeters" {
  (tab, field) = (open_route("A shallow river"), "Depth at Miller’s Reach")
  expect load_with(tab, field, "25") == "38,066 t"
  expect_turned_down(tab, field, ["25.01", "1.99", "9.005"], back_to: "25.00")
}

test "a weather margin may be 50%, and the starting fuel 2,500 t, even if her tanks are smaller" {
  tab = open_tab("/")
  tab.click("Speed & fuel")
  enter(tab, "Weather margin", "50")
  expect saved_voyage(tab).weather_margin == 50
  expect_turned_down(tab, "Weather margin", ["51"], back_to: "50")
  enter(tab, "Starting fuel", "2500")
  expect verdict(tab)[1] == "She starts with 2,500 t of fuel, but her tanks hold 1,500 t."
  expect_turned_down(tab, "Starting fuel", ["2501"], back_to: "2500")
}

test "a stowage factor that's blank, out of range or too fine changes nothing" {
  tab = open_tab("/")
  for text in ["", "0", "-1", "3.01", "1.999"] {
    enter(tab, "Stowage factor", text)
    expect verdict(tab)[0] == "34,501 t"
  }

  tab.type("Stowage factor", "9")
  tab.press("tab")
  expect tab.value("Stowage factor") == "1.25"
  expect tab.screen().contains("Stowage factor: Value must be less than or equal to 3.")
}

test "an order that's out of range or too fine changes nothing, and a blank clears it" {
  tab = open_tab("/")
  order(tab, "30000", more_or_less: "5")
  expect_turned_down(tab, "Order", ["0", "100001", "2.5", "-1"], back_to: "30000")
  expect_turned_down(tab, "More or less", ["21", "-1", "2.5", ""], back_to: "5")
  expect verdict(tab)[0] == "31,500 t"
  enter(tab, "Order", "")
  expect verdict(tab) == ["34,501 t", "Depth at Miller’s Reach"]
    and tab.value("More or less") == "5"
}

test "tons that are out of range or too fine change nothing" {
  tab = open_by_tons()
  for field in ["At least at Tamsin Bay", "At most at Tamsin Bay"] {
    enter(tab, field, "8000")
    expect_turned_down(tab, field, ["0", "100001", "2.5"], back_to: "8000")
  }

  expect verdict(tab)[0] == "35,600 t"
}

test "a slip of the keys isn't taken for a blank" {
  tab = open_by_tons()
  enter(tab, "At most at Tamsin Bay", "8000")
  for key in ["end", "e", "enter", "tab"] { tab.press(key) }

  expect tab.value("At most at Tamsin Bay") == "8000" and verdict(tab)[0] == "35,600 t"
}

// In its middle, a short field has its arrows or nothing.
fn double_click_digits(tab: BrowserTab, field: Str) {
  tab.point_at(field, 10.0, tab.bounding_box(field).height / 2.0)
  tab.double_click(field)
}

// Enters a number, has a slip of the keys turned down, and then erases the number that's put back.
fn erase_after_a_slip(tab: BrowserTab, field: Str, tons: Str) {
  enter(tab, field, tons)
  for key in ["end", "e", "tab"] { tab.press(key) }

  expect tab.value(field) == tons
  double_click_digits(tab, field)
  tab.press("backspace")
  expect tab.value(field) == ""
}

const most = "At most at Tamsin Bay"

test "a most that's erased after a slip comes back if the next number is turned down" {
  tab = open_by_tons()
  erase_after_a_slip(tab, most, "8000")
  expect verdict(tab)[0] == "35,600 t"
  press_keys(tab, "700000")
  tab.press("tab")
  expect tab.value(most) == "8000" and tab.screen().contains("less than or equal to 100000")
  tab.reload()
  expect verdict(tab)[0] == "35,600 t"
}

test "a most that's erased after a slip is replaced in one step, by a number or by the blank" {
  tab = open_by_tons()
  for (typed, load) in [("7000", "34,600 t"), ("", "38,066 t")] {
    erase_after_a_slip(tab, most, "8000")
    press_keys(tab, typed)
    tab.press("tab")
    expect verdict(tab)[0] == load and tab.value(most) == typed
    tab.click("Undo")
    expect verdict(tab)[0] == "35,600 t" and tab.value(most) == "8000"
  }
}

test "an order that's erased after a slip stands until Enter is pressed" {
  tab = open_tab("/")
  erase_after_a_slip(tab, "Order", "24000")
  expect verdict(tab)[0] == "24,000 t"
  tab.press("enter")
  expect verdict(tab)[0] == "34,501 t"
}

test "a click on an example enters a blank first, as a step of its own" {
  tab = open_by_tons()
  enter(tab, most, "8000")
  for key in ["ctrl+a", "backspace"] { tab.press(key) }

  expect tab.value(most) == "" and verdict(tab)[0] == "35,600 t"
  tab.click("Light oats")
  expect verdict(tab)[0] == "5,845 t"
  tab.click("Undo")
  expect verdict(tab)[0] == "38,066 t"
  tab.click("Undo")
  expect tab.value(most) == "8000" and verdict(tab)[0] == "35,600 t"
}

table Field | section: Str   | label: Str               | highest: Int | may_be_blank: Bool {
  at_least  | "Route"        | "At least at Tamsin Bay" | 100_000      | true
  at_most   | "Route"        | "At most at Tamsin Bay"  | 100_000      | true
  order     | "Ship & cargo" | "Order"                  | 100_000      | true
  reserve   | "Speed & fuel" | "Reserve"                | 2_500        | false
}

fn with_entry(take voyage: Voyage, field: Field, text: Str) -> Voyage {
  match field {
    :at_least => voyage.calls[2].at_least = text.to_int()
    :at_most => voyage.calls[2].at_most = text.to_int()
    :order => voyage.order = text.to_int()
    :reserve => voyage.reserve = text.to_int() else panic("a reserve is never blank")
  }

  voyage
}

type Edit = digits | slip | backspace | erase | double_click_and_erase

// Makes one drawn edit, both in the field and in `text`. Nothing follows an "e", as "1e3" is a
// number.
fn edit_field(tab: BrowserTab, field: Field, edit text: Text, edit rng: Rng) {
  match Edit.all[rng.below(Edit.all.size)] {
    :digits | :slip if text.has('e') => {}
    :digits => {
      digits = ["7", "12", "8000"][rng.below(3)]
      press_keys(tab, digits)
      text.add(digits)
    }
    :slip => {
      tab.press("e")
      text.add("e")
    }
    :backspace => {
      tab.press("backspace")
      text.truncate(max(0, text.size - 1))
    }
    :erase => {
      for key in ["ctrl+a", "backspace"] { tab.press(key) }
      text.clear()
    }
    :double_click_and_erase => {
      double_click_digits(tab, field.label)
      tab.press("backspace")
      text.clear()
    }
  }
}

test "only Enter or leaving a field changes what's saved or Undo, and only for a good entry" {
  set_time_limit(120s)
  field = each(Field.all)
  var rng = random.new(Int(field))
  tab = open_by_tons()
  tab.click(field.section)
  enter(tab, field.label, "800")
  start = saved_voyage(tab)

  // These are the entries that have counted, and what the field holds now.
  var entries: List<Text> = ["800"]
  var text = "800"
  for _ in 0..30 {
    entered = copy entries[entries.size - 1]
    tab.press_in(field.label, "end")
    for _ in 0..rng.between(1, 4) {
      edit_field(tab, field, edit text, edit rng)
      expect saved_voyage(tab) == with_entry(start, field, entered)
    }

    is_good = if text.to_int() is some(number) {
      number <= field.highest
    } else {
      text == "" and field.may_be_blank
    }

    if is_good and text != entered { entries.push(text) }
    if rng.chance(0.4) {
      tab.press("enter")
    } else {
      if rng.chance(0.5) { tab.press("tab") } else { tab.click(css("h1")) }
      text = copy entries[entries.size - 1]
      expect tab.value(field.label) == text
    }

    expect saved_voyage(tab) == with_entry(start, field, entries[entries.size - 1])
  }

  for entered in reverse entries {
    expect saved_voyage(tab) == with_entry(start, field, entered)
    tab.click("Undo")
  }
}
