// By tons, the page chooses the split, within each call's least and most.
import test_tabs { BrowserTab, css, open_tab, wait }
import ./helpers { enter, moves, open_by_tons, order, verdict }

with test_tabs

test "she lightens no more than she must, and keeps to a least and to the order" {
  tab = open_by_tons()
  expect verdict(tab) == ["38,066 t", "The load line"]
  expect moves(tab) == ["+38,066 t", "–", "−10,466 t", "−27,600 t"]
  expect tab.texts(css(".ladder span")) == [
    "The load line",
    "Hold volume",
    "Depth at Tamsin Bay",
    "Depth at Port Sorrel",
    "Depth at Halfway Rock",
  ]
  enter(tab, "At least at Tamsin Bay", "15000")
  expect moves(tab) == ["+38,066 t", "–", "−15,000 t", "−23,066 t"]
  enter(tab, "At least at Tamsin Bay", "")
  order(tab, "20000")
  expect moves(tab) == ["+20,000 t", "–", "0 t", "−20,000 t"]

  // She still calls at Tamsin Bay.
  tab.type("Moment of the voyage", "450")
  expect tab.texts(css(".viewer h2")) == ["Calling at Tamsin Bay"]
}

test "mosts set the load with a depth, or by themselves" {
  tab = open_by_tons()
  enter(tab, "At most at Tamsin Bay", "8000")
  expect verdict(tab) == ["35,600 t", "Depth at Miller’s Reach"]
  expect tab.texts(css(".reason")) == [
    "Arriving at Miller’s Reach with 27,600 t of cargo, she draws 8.50 m in fresh water. "
      + "The port has 9.00 m, and 0.50 m must stay under her keel. "
      + "Before that, Tamsin Bay takes at most 8,000 t.",
  ]
  enter(tab, "At most at Miller’s Reach", "20000")
  expect tab.texts(css(".load, .why h2, .reason")) == [
    "28,000 t",
    "What the discharging ports take",
    "Tamsin Bay takes at most 8,000 t and Miller’s Reach takes at most 20,000 t.",
  ]
  expect tab.texts(css(".ladder li")) == [
    "What the discharging ports take 28,000 t",
    "Depth at Miller’s Reach 35,600 t",
    "The load line 38,066 t",
    "Hold volume 39,200 t",
    "Depth at Tamsin Bay 46,423 t",
    "Depth at Port Sorrel 48,127 t",
    "Depth at Halfway Rock 64,203 t",
  ]
}

test "a tie goes to the order, then to the loading ports, and then to the discharging ports" {
  tab = open_by_tons()
  enter(tab, "At most at Tamsin Bay", "8000")
  enter(tab, "At most at Miller’s Reach", "20000")
  enter(tab, "At most at Port Sorrel", "28000")
  expect tab.texts(css(".why h2, .reason"))
    == ["What the loading ports have", "Port Sorrel has at most 28,000 t."]
  order(tab, "28000")
  expect verdict(tab) == ["28,000 t", "The order"]
  expect tab.texts(css(".binding span"))
    == ["The order", "What the loading ports have", "What the discharging ports take"]
}

test "a call keeps its share and its tons while they're unused, and when its port is changed" {
  tab = open_by_tons()
  expect tab.count(css(".parts")) == 0 and tab.count(css(".bound")) == 6
  enter(tab, "At most at Tamsin Bay", "8000")
  tab.click("By shares")
  expect verdict(tab)[0] == "34,501 t" and tab.count(css(".bound")) == 0
  expect (tab.value("Share at Tamsin Bay"), tab.value("Share at Miller’s Reach")) == ("20", "80")
  tab.reload()
  for button in ["Route", "By tons"] { tab.click(button) }
  expect verdict(tab)[0] == "35,600 t"
  for work in ["No cargo", "Discharge"] { tab.type("Cargo at Tamsin Bay", work) }
  tab.type("Change Tamsin Bay", "Cape Lantern")
  expect tab.value("At most at Cape Lantern") == "8000"

  tab.click("Light oats")
  expect division(tab) == ["By shares"] and verdict(tab) == ["5,845 t", "Hold volume"]
  tab.click("Undo")
  expect division(tab) == ["By tons"] and tab.value("At most at Cape Lantern") == "8000"
}

fn division(tab: BrowserTab) -> List<Text> { tab.texts(css(".division [aria-pressed=true]")) }

test "two tabs build on each other's tons, which follow Undo and Redo" {
  (first, second) = (open_by_tons(), open_tab("/"))
  second.click("Route")
  enter(first, "At most at Tamsin Bay", "8000")
  enter(second, "At least at Tamsin Bay", "7000")
  enter(second, "At most at Miller’s Reach", "20000")
  second.click("Undo")
  wait(1s)
  expect verdict(first)[0] == "35,600 t" and first.value("At least at Tamsin Bay") == "7000"
  second.click("Redo")
  wait(1s)
  expect verdict(first)[0] == "28,000 t"
}

// Each entry is a field and its tons.
fn refusal_of(entries: [(Str, Str)]) -> Text {
  tab = open_by_tons()
  for (field, tons) in entries { enter(tab, field, tons) }

  expect verdict(tab)[0] == "No offer"
  verdict(tab)[1]
}

test "a least over its most is refused" {
  expect refusal_of([("At least at Tamsin Bay", "9000"), ("At most at Tamsin Bay", "8000")])
    == "Tamsin Bay’s least, 9,000 t, is over its most, 8,000 t."
}

test "leasts that break a depth or the load line by themselves are refused" {
  expect refusal_of([("At least at Miller’s Reach", "30000")])
    == "Arriving at Miller’s Reach, 30,000 t must be aboard, and the depth there has room for 27,600 t."
  expect refusal_of([("At least at Miller’s Reach", "39000")])
    == "Leaving Tamsin Bay, 39,000 t must be aboard, and the load line has room for 38,223 t."
}

test "leasts that add up to more than the greatest load are refused" {
  expect refusal_of([("At least at Tamsin Bay", "12000"), ("At least at Miller’s Reach", "27600")])
    == "The discharging ports need 39,600 t, and the load line allows 38,066 t, which is 1,534 t short."
  expect refusal_of([("At least at Port Sorrel", "36000"), ("At most at Tamsin Bay", "8000")])
    == "The loading ports need 36,000 t, and the depth at Miller’s Reach allows 35,600 t, "
      + "which is 400 t short. Before that, Tamsin Bay takes at most 8,000 t."
  expect refusal_of([("At most at Port Sorrel", "5000"), ("At least at Tamsin Bay", "8000")])
    == "The discharging ports need 8,000 t, and the loading ports have 5,000 t, which is 3,000 t short."
}

test "spare fuel is blamed where the leasts don't fit" {
  tab = open_by_tons()
  enter(tab, "At least at Miller’s Reach", "27000")
  tab.type("Fuel at Tamsin Bay", "Fill tanks")

  // The last leg burns 52 t, so she arrives with 1,448 t and not 100 t.
  expect tab.texts(css(".reason, .blame")) == [
    "Arriving at Miller’s Reach, 27,000 t must be aboard, and the depth there has room for 26,252 t.",
    "Filling the tanks at Tamsin Bay puts 1,348 t more fuel aboard than she needs at that point.",
  ]
}
