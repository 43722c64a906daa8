import json
import test_tabs { BrowserTab, css, open_tab, wait }
import ./helpers { enter, moves, verdict }
import ./rules/samples

with test_tabs

test "the page opens on a voyage that a river limits" {
  // At 8.50 m she displaces 37,500 t, which leaves 27,600 t for four fifths of the cargo.
  tab = open_tab("/")
  expect tab.texts(css(".load, .goods, .why h2"))
    == ["34,501 t", "of wheat", "Depth at Miller’s Reach"]
  expect tab.texts(css(".reason, .blame")) == [
    "Arriving at Miller’s Reach with 27,600 t of cargo, she draws 8.50 m in fresh water. "
      + "The port has 9.00 m, and 0.50 m must stay under her keel.",
  ]
}

test "light oats run out of room" {
  tab = open_tab("/")
  tab.click("Light oats")
  expect tab.texts(css(".load, .why h2")) == ["5,845 t", "Hold volume"]
  expect tab.is_visible("A ton takes up 1.95\u{a0}m³. Holds 1, 2 and 3 are full to the hatch.")
  expect tab.texts(css(".examples [aria-pressed=true]")) == ["Light oats"]
}

test "full tanks are named as the choice that costs cargo" {
  // The last leg is 1,825 miles and burns just over 193 t, so 294 t would do.
  tab = open_tab("/")
  tab.click("Too much fuel")
  expect tab.texts(css(".load, .why h2")) == ["60,000 t", "The load line"]
  expect tab.texts(css(".reason, .blame")) == [
    "Leaving Halfway Rock, 60,000 t of cargo and 2,000 t of fuel make up all the 62,000 t that she may carry.",
    "Filling the tanks at Halfway Rock puts 1,706 t more fuel aboard than she needs at that point.",
  ]
}

test "ore with a hold closed is limited by the other holds' floors" {
  tab = open_tab("/")
  tab.click("A closed hold")
  expect tab.texts(css(".load, .why h2")) == ["76,000 t", "Hold strength"]
}

test "an order in tons loads early, and tops off with what the next port has" {
  tab = open_tab("/")
  tab.click("An order in tons")
  expect verdict(tab) == ["55,782 t", "Depth at Amberly"]
  expect tab.texts(css(".reason")) == [
    "Leaving Amberly with 40,782 t of cargo, she draws 10.00 m in fresh water. "
      + "The port has 10.50 m, and 0.50 m must stay under her keel. "
      + "After that, Kestrel Sound has at most 15,000 t.",
  ]
  expect moves(tab) == ["+40,782 t", "+15,000 t", "−20,000 t", "−35,782 t"]
  expect tab.texts(css(".suggestions li"))
    .has("Send Long Harvest instead No more time at sea +4,718 t Apply")
  tab.click("Route")
  enter(tab, "At most at Kestrel Sound", "18000")
  expect verdict(tab) == ["57,718 t", "Hold volume"]
  expect moves(tab) == ["+40,782 t", "+16,936 t", "−20,000 t", "−37,718 t"]
}

test "the worked example in README.md runs as it's shown" {
  tab = open_tab("/")
  tab.click("Too much fuel")
  expect verdict(tab) == ["60,000 t", "The load line"]
  expect tab.texts(css(".blame"))[0].starts_with("Filling the tanks at Halfway Rock puts 1,706 t")
  tab.click("Route")
  tab.type("Fuel at Halfway Rock", "Just enough")
  expect verdict(tab)[0] == "61,706 t"
  enter(tab, "Depth at Cape Lantern", "12")
  expect verdict(tab) == ["51,445 t", "Depth at Cape Lantern"]
  expect tab.texts(css(".reason")) == [
    "Arriving at Cape Lantern with 51,445 t of cargo, she draws 11.50 m in salt water. "
      + "The port has 12.00 m, and 0.50 m must stay under her keel.",
  ]
}

test "a route through every port fits a phone, with the load kept in sight" {
  set_time_limit(120s)
  tab = open_tab("/")
  tab.resize(360, 740)
  tab.click("Route")
  for _ in 0..6 {
    tab.click("Add a port")
    tab.click(css("[role=menuitem]:first-child"))
  }

  expect tab.is_disabled("Add a port") and tab.count(css("#call-table tbody tr")) == 10
  expect not tab.overflows_horizontally(css("html"))
  expect tab.texts(css(".reminder b")) == tab.texts(css(".load"))
}

test "Undo stays beside the title, whether or not the examples fit there" {
  tab = open_tab("/")
  for width in [390, 900, 1_024, 1_060] {
    tab.resize(width, 800)
    (title, undo) = (tab.bounding_box(css("h1")), tab.bounding_box("Undo"))
    expect undo.y < title.y + title.height
  }
}

// Any word after a figure is taken for its unit, except in "Holds 1 and 2 are closed".
fn expect_units_tied(tab: BrowserTab) {
  for line in tab.screen().lines() {
    pieces = line.split(' ').list()
    for at in 1..pieces.size {
      is_figure = pieces[at - 1].bytes.last()?.is_digit() == true
      is_word = pieces[at].bytes.first() is some('a'..='z')
      if is_figure and is_word { expect pieces[at] is "and" | "is" | "are" }
    }
  }
}

test "no figure can wrap apart from its unit, on any screen of drawn voyages" {
  set_time_limit(120s)
  tab = open_tab("/")
  for section in ["Ship & cargo", "Route", "Speed & fuel"] {
    tab.click(section)
    for planned in Example.all.map(it => it.voyage()) + samples.voyages(1) {
      tab.store(:local, "voyage", json.encode(planned))
      wait(100ms)
      expect_units_tied(tab)
    }
  }

  tab.click("A shallow river")
  for stage in 0..8 {
    tab.type("Moment of the voyage", "{100 * stage}")
    expect_units_tied(tab)
  }
}

test "nothing that's pressed or typed makes the page panic" {
  set_time_limit(120s)
  open_tab("/").run_random_steps(80)
}
