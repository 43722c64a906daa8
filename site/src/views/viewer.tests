import test_tabs { BrowserTab, css, open_tab }
import ../helpers {
  enter, marked, moves, open_route, open_with_tamsin_bay_ticked, order, refuel_first, shown,
  shown_at, verdict,
}
import ../rules/examples { Example }

with test_tabs

test "the ship is first shown where she meets her limit" {
  tab = open_tab("/")
  expect tab.texts(css(".viewer h2")) == ["Arriving at Miller’s Reach"]
  expect tab.texts(css(".readings dd")) == ["8.50 m", "0.50 m", "27,600 t", "100 t", "1,000 kg/m³"]
  expect tab.texts(css(".hold .tons")) == ["4,618 t", "5,914 t", "5,914 t", "5,915 t", "5,239 t"]
}

test "the keel, the bottom, the holds and the tank are drawn to scale" {
  tab = open_tab("/")
  for (part, drawn) in [
    (".ship", "93.5px"),  // 850 cm at 0.11 pixels each.
    (".marks", "translateY(850px)"),
    (".bed", "translateY(99px)"),
    (".hold:last-child .level", "scaleY(0.704)"),  // 5,239 t × 1.25 in 9,300 m³.
    (".tank .level", "scaleY(0.067)"),
  ] {
    expect (tab.attribute(css(part), "style") else "").contains(drawn)
  }
}

test "ore lies low in the holds, and a closed one is marked" {
  tab = open_tab("/")
  tab.click("A closed hold")
  expect tab.texts(css(".viewer h2")) == ["Leaving Redcliff"]
  expect tab.texts(css(".hold:not(.limit) text")) == ["4", "Closed"]
  expect (tab.attribute(css(".hold:last-child .level"), "style") else "").contains("scaleY(0.379)")
}

test "the holds add up to the cargo while she's loading" {
  tab = open_tab("/")
  tab.type("Moment of the voyage", "23")
  expect tab.texts(css(".readings dd"))[2] == "7,935 t"  // 23% of 34,501 t.
  expect tab.texts(css(".hold .tons")) == ["1,327 t", "1,700 t", "1,700 t", "1,701 t", "1,507 t"]
}

test "each stage says what moved her, and by how much" {
  tab = open_tab("/")
  tab.type("Moment of the voyage", "0")
  for sentence in [
    "She arrives empty, with 150 t of fuel.",
    "She loads 34,501 t and takes on 113 t of fuel, which lowers her 6.84 m.",
    "Burning 163 t of fuel lifts her 3 cm. Saltier water lifts her 11 cm.",
    "She takes on 209 t of fuel, which lowers her 4 cm.",
    "Burning 157 t of fuel lifts her 3 cm.",
    "She discharges 6,901 t, which lifts her 1.35 m.",
    "Burning 52 t of fuel lifts her 1 cm. Fresher water lowers her 18 cm.",
    "She discharges 27,600 t, which lifts her 5.52 m.",
  ] {
    expect tab.texts(css(".story")) == [sentence]
    tab.click("Step on")
  }
}

// The story of what has just moved her.
fn told(tab: BrowserTab) -> Text { tab.texts(css(".story"))[0] }

test "a call where nothing moves says so, and a little fuel moves her less than a centimeter" {
  tab = open_route("A shallow river")
  tab.type("Fuel at Halfway Rock", "No fuel")
  expect shown_at(tab, 250) == ["Calling at Halfway Rock", "9.71 m", "6.29 m", "34,501 t", "309 t"]
  expect told(tab) == "Nothing comes aboard or goes ashore here."
  tab.click("Step on")
  expect shown(tab)[0] == "Leaving Halfway Rock"
  tab.type("Moment of the voyage", "250")
  tab.click("Step back")
  expect shown(tab)[0] == "Arriving at Halfway Rock"

  tab.type("Fuel at Halfway Rock", "Just enough")
  tab.click("Speed & fuel")
  enter(tab, "Starting fuel", "470")
  expect shown_at(tab, 300)[0] == "Leaving Halfway Rock"
  expect told(tab) == "She takes on 2 t of fuel, which moves her less than 1 cm."
}

test "the fuel has the first half of a discharge, and the cargo has the second" {
  tab = open_with_tamsin_bay_ticked()
  expect shown_at(tab, 425) == ["Refueling at Tamsin Bay", "9.67 m", "2.83 m", "34,501 t", "126 t"]
  expect shown_at(tab, 450)
    == ["Discharging at Tamsin Bay", "9.68 m", "2.82 m", "34,501 t", "152 t"]
  expect told(tab)
    == "She takes on 52 t of fuel and then discharges 6,901 t, which lifts her 1.34 m."
  expect shown_at(tab, 475)[3..] == ["31,051 t", "152 t"]
  expect shown_at(tab, 500) == ["Leaving Tamsin Bay", "8.33 m", "4.17 m", "27,600 t", "152 t"]
}

test "she refuels before she loads" {
  tab = open_route("A shallow river")
  tab.click("Fuel first at Port Sorrel")
  expect verdict(tab)[0] == "34,501 t"
  expect shown_at(tab, 50) == ["Loading at Port Sorrel", "2.99 m", "10.01 m", "0 t", "263 t"]
  expect told(tab) == "She takes on 113 t of fuel and then loads 34,501 t, which lowers her 6.84 m."
}

test "a call that takes no fuel plays as if it weren't ticked" {
  tab = open_route("Too much fuel")
  refuel_first(tab, "Cape Lantern", "Just enough")
  expect verdict(tab)[0] == "60,000 t"
  for (tick, cargo) in [(401, "59,400 t"), (425, "45,000 t"), (450, "30,000 t"), (499, "600 t")] {
    expect shown_at(tab, tick)[0] == "Discharging at Cape Lantern"
    expect shown(tab)[3..] == [cargo, "1,806 t"]
  }

  expect told(tab).starts_with("She discharges 60,000 t, which")
  expect marked(tab).is_empty()
}

test "a call that moves no cargo plays as if it weren't ticked, but the sheet marks its fuel" {
  tab = open_with_tamsin_bay_ticked()
  tab.click("By tons")
  order(tab, "20000")
  expect moves(tab)[2] == "0 t"
  for (tick, fuel) in [(401, "100 t"), (425, "113 t"), (450, "126 t"), (499, "151 t")] {
    expect shown_at(tab, tick)[0] == "Refueling at Tamsin Bay" and shown(tab)[4] == fuel
  }

  expect told(tab) == "She takes on 52 t of fuel, which lowers her 1 cm."
  expect marked(tab).size == 1 and marked(tab)[0].starts_with("Tamsin Bay")
}

test "on a phone, the holds' tons and the depth limit are large enough to read" {
  tab = open_tab("/")
  tab.resize(390, 800)
  expect tab.texts(css(".viewer .tons")) == ["4,618 t", "5,914 t", "5,914 t", "5,915 t", "5,239 t"]
  expect tab.bounding_boxes(css(".viewer .tons")).all(box => box.height >= 14.0)
  limit = css(".bed text, .depth-limit")
  expect tab.texts(limit) == ["Depth limit 9.00 m"] and tab.bounding_box(limit).height >= 14.0
}

test "each ship's tons and depth limit can be read whole, wherever the drawing is small" {
  set_time_limit(120s)
  tab = open_tab("/")
  figures = css(".viewer .tons, .bed text, .depth-limit")
  for example in Example.all {
    tab.click(example.label)
    for width in [320, 390, 700, 1024] {
      tab.resize(width, 800)
      (boxes, panel) = (tab.bounding_boxes(figures), tab.bounding_box(css(".viewer")))
      expect boxes.size == example.voyage().holds().size + 1
      expect not tab.overflows_horizontally(figures)
      for box in boxes {
        expect box.height >= 14.0 and boxes.count(other => other.overlaps(box)) == 1
        expect panel.x <= box.x and box.x + box.width <= panel.x + panel.width
      }
    }
  }
}

test "a phone's list marks a closed hold and the limit, and follows her to sea" {
  tab = open_tab("/")
  tab.resize(390, 800)
  expect tab.texts(css(".legend .limit")) == ["Depth limit 9.00 m"]
  tab.click("A closed hold")
  expect tab.texts(css(".legend li:not(.limit)")) == ["Hold 4 Closed", "Depth limit 16.50 m"]
  for (tick, hold, depth) in [
    ("0", "0 t", "16.50 m"), ("150", "11,500 t", "Open sea"), ("200", "11,500 t", "15.50 m"),
  ] {
    tab.type("Moment of the voyage", tick)
    expect tab.texts(css(".legend li:is(:first-child, :last-child)"))
      == ["Hold 1 {hold}", "Depth limit {depth}"]
  }

  tab.resize(1280, 800)
  expect not tab.is_visible(css(".legend")) and tab.is_visible(css(".bed text"))
}
