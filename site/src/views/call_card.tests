import test_tabs { BrowserTab, css }
import ../helpers {
  depth_and_water, enter, open_by_tons, open_route, open_with_tamsin_bay_ticked, ports_called,
  press_keys, saved_voyage, type_in_menu, verdict,
}
import ../rules/ports { Port }
import ../rules/voyage { Refuel, Voyage, Work }
import ../rules/water { Water }

with test_tabs

test "typing a port's name in a closed menu chooses that port, as one step of Undo" {
  tab = open_route("Too much fuel")
  type_in_menu(tab, "Cape Lantern", "Tamsin")
  expect ports_called(tab)[2] == "Tamsin Bay" and verdict(tab)[0] == "52,817 t"
  tab.click("Undo")
  expect ports_called(tab)[2] == "Cape Lantern" and verdict(tab)[0] == "60,000 t"
  type_in_menu(tab, "Cape Lantern", "Halfway")
  expect ports_called(tab)[2] == "Cape Lantern" and tab.is_enabled("Redo")

  tab.click("A closed hold")
  type_in_menu(tab, "Cape Lantern", "Saint Odile")
  expect ports_called(tab)[1] == "Saint Odile" and verdict(tab)[0] == "59,602 t"
}

// Each entry is a menu on the first call's card, a name in it, and the voyage that it stands for.
fn menu_choices(start: Voyage) -> List<(Text, Text, Voyage)> {
  here = start.calls[0].port
  var choices = List<(Text, Text, Voyage)>()
  for port in Port.all {
    var wanted = copy start
    if start.calls.all(call => call.port != port) { wanted.calls[0].port = port }
    choices.push(("Change {here.title}", port.title.replace("’", "'"), wanted))
  }

  for work in Work.all {
    var wanted = copy start
    wanted.calls[0].work = work
    choices.push(("Cargo at {here.title}", work.label, wanted))
  }

  for refuel in Refuel.all {
    var wanted = copy start
    wanted.calls[0].refuel = refuel
    choices.push(("Fuel at {here.title}", refuel.label, wanted))
  }

  for water in Water.all {
    var wanted = copy start
    wanted.figures.set_water(here, water)
    choices.push(("Water at {here.title}", water.label, wanted))
  }

  choices
}

test "any name that's typed in any menu, open or closed, makes just that choice, in one step" {
  set_time_limit(120s)
  is_open = each(false, true)
  tab = open_route(each("Too much fuel", "Light oats"))
  start = saved_voyage(tab)
  for (menu, name, wanted) in menu_choices(start) {
    tab.focus(menu)
    if is_open { tab.press("space") }
    press_keys(tab, name)
    tab.press("tab")
    expect (name, saved_voyage(tab)) == (name, wanted)
    if wanted != start { tab.click("Undo") }
    expect saved_voyage(tab) == start
  }
}

test "a port's depth, its water and the clearance each move its limit" {
  tab = open_route("A shallow river")
  enter(tab, "Depth at Miller’s Reach", "9.2")
  expect verdict(tab)[0] == "35,751 t"  // Each centimeter is 50 t there, or 62.5 t of the load.
  enter(tab, "Keel clearance", "1.1")
  expect verdict(tab)[0] == "32,001 t"
  tab.type("Water at Miller’s Reach", "Salt")
  expect verdict(tab)[0] == "33,109 t"  // 35,500 m³ floats 887 t more.
}

test "discharging more before the river moves the limit to the load line" {
  tab = open_route("A shallow river")
  enter(tab, "Share at Tamsin Bay", "80")
  expect tab.texts(css(".parts")) == ["of 160 parts", "of 160 parts"]

  // She leaves Halfway Rock with 309 t of fuel.
  expect verdict(tab) == ["38,066 t", "The load line"]
}

test "a call keeps its share and its tons while they're unused, and when its port is changed" {
  tab = open_by_tons()
  expect tab.count(css(".parts")) == 0 and tab.count(css(".bound")) == 6
  enter(tab, "At most at Tamsin Bay", "8000")
  tab.click("By shares")
  expect verdict(tab)[0] == "34,501 t" and tab.count(css(".bound")) == 0
  expect (tab.value("Share at Tamsin Bay"), tab.value("Share at Miller’s Reach")) == ("20", "80")
  tab.reload()
  for button in ["Route", "By tons"] { tab.click(button) }
  expect verdict(tab)[0] == "35,600 t"
  for work in ["No cargo", "Discharge"] { tab.type("Cargo at Tamsin Bay", work) }
  tab.type("Change Tamsin Bay", "Cape Lantern")
  expect tab.value("At most at Cape Lantern") == "8000"

  tab.click("Light oats")
  expect division(tab) == ["By shares"] and verdict(tab) == ["5,845 t", "Hold volume"]
  tab.click("Undo")
  expect division(tab) == ["By tons"] and tab.value("At most at Cape Lantern") == "8000"
}

fn division(tab: BrowserTab) -> List<Text> { tab.texts(css(".division [aria-pressed=true]")) }

test "only a call that moves cargo and may take fuel has the checkbox, which starts off" {
  tab = open_route("A shallow river")
  expect tab.texts(css(".fuel-first")) == ["Fuel first"]
  expect not tab.is_checked("Fuel first at Port Sorrel")
  tab.type("Fuel at Tamsin Bay", "Just enough")
  expect tab.count(css(".fuel-first")) == 2 and not tab.is_checked("Fuel first at Tamsin Bay")
  tab.click("Fuel first at Tamsin Bay")
  expect verdict(tab) == ["34,501 t", "Depth at Miller’s Reach"]
  tab.type("Cargo at Tamsin Bay", "No cargo")
  expect tab.count(css(".fuel-first")) == 1
  tab.type("Cargo at Tamsin Bay", "Discharge")
  expect tab.is_checked("Fuel first at Tamsin Bay")
}

test "the tick is kept while hidden, through a reload and a change of port, and by Undo" {
  tab = open_with_tamsin_bay_ticked()
  tab.type("Fuel at Tamsin Bay", "No fuel")
  expect not tab.is_visible("Fuel first at Tamsin Bay")
  tab.reload()
  tab.click("Route")
  tab.type("Fuel at Tamsin Bay", "Just enough")
  expect tab.is_checked("Fuel first at Tamsin Bay")
  tab.type("Change Tamsin Bay", "Cape Lantern")
  expect tab.is_checked("Fuel first at Cape Lantern")
  tab.click("Light oats")
  expect tab.count(css(".fuel-first")) == 1 and tab.count(css(".fuel-first :checked")) == 0
  tab.click("Undo")
  expect tab.is_checked("Fuel first at Cape Lantern")
}

test "Down and then Up in a port's menu keeps its depth" {
  tab = open_route("A shallow river")
  enter(tab, "Depth at Tamsin Bay", "9.50")
  expect verdict(tab)[0] == "31,048 t"
  tab.press_in("Change Tamsin Bay", "down")
  expect tab.is_focused("Change Cape Lantern")
  tab.press("up")
  expect verdict(tab) == ["31,048 t", "Depth at Tamsin Bay"]
}

test "a replaced port keeps its depth and water through a reload, and passes them to no other" {
  tab = open_route("A shallow river")
  enter(tab, "Depth at Tamsin Bay", "9.50")
  tab.type("Water at Tamsin Bay", "Fresh")
  expect verdict(tab)[0] == "30,048 t"
  tab.type("Change Tamsin Bay", "Cape Lantern")
  expect depth_and_water(tab, "Cape Lantern") == "15.50 salt"
  expect tab.value("Share at Cape Lantern") == "20" and verdict(tab)[0] == "34,501 t"

  tab.reload()
  tab.click("Route")
  tab.type("Change Cape Lantern", "Tamsin Bay")
  expect depth_and_water(tab, "Tamsin Bay") == "9.50 fresh"
  expect verdict(tab) == ["30,048 t", "Depth at Tamsin Bay"]
}

test "a card has its port's usual figures, until both are put back" {
  tab = open_route("A shallow river")
  usual = css(".call:has([aria-label='Change Tamsin Bay']) .usual")
  expect tab.texts(css(".usual")) == ["Usually 8.00 m and fresh"]  // This is Miller’s Reach.
  enter(tab, "Depth at Tamsin Bay", "9.50")
  expect tab.texts(usual) == ["Usually 12.50 m and salt"]
  tab.type("Water at Tamsin Bay", "Fresh")
  expect tab.texts(usual) == ["Usually 12.50 m and salt"]
  enter(tab, "Depth at Tamsin Bay", "12.5")
  expect tab.texts(usual) == ["Usually 12.50 m and salt"]
  tab.type("Water at Tamsin Bay", "Salt")
  expect tab.count(usual) == 0
  expect tab.texts(css(".examples [aria-pressed=true]")) == ["A shallow river"]
}

test "a click that ends the typing of a depth isn't lost as the usual figures appear" {
  tab = open_route("A shallow river")
  tab.type("Depth at Tamsin Bay", "9.50")
  tab.click("Remove Miller’s Reach")
  expect tab.value("Depth at Tamsin Bay") == "9.50" and tab.count(css(".call")) == 3
}

test "a call's least and most are each named on one line, beside a field with room for them" {
  tab = open_route("An order in tons")
  enter(tab, "At least at Amberly", "100000")
  for width in [390, 1_024, 1_400] {
    tab.resize(width, 900)
    one_line = tab.bounding_boxes(css(".call .name"))[0].height
    expect tab.bounding_boxes(css(".bound .name")).map(box => box.height)
      == List.filled(8, one_line)
    expect not tab.overflows_horizontally(css(".bound, .bound .name, .bound input"))
  }
}
