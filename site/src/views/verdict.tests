// What the page answers: first the load and its limit, then refusals, and then the blame for spare
// fuel. words.tests has the same sentences for drawn voyages.
import test_tabs { css, open_tab }
import ../helpers {
  enter, marked, moves, open_by_tons, open_route, open_with_tamsin_bay_shallow, order, refuel_first,
  shown, verdict,
}

with test_tabs

test "an order's most limits the load, and the ports share that" {
  tab = open_tab("/")
  order(tab, "32333", more_or_less: "5")
  expect verdict(tab) == ["33,949 t", "The order"]
  expect tab.texts(css(".reason, .blame")) == ["The order is for 30,717 to 33,949 t."]
  expect tab.texts(css(".setting small")).has("That’s 30,717 to 33,949 t")
  expect moves(tab) == ["+33,949 t", "–", "−6,790 t", "−27,159 t"]
  expect tab.count(css(".suggestions li")) == 0 and tab.count(css("#call-table .limit")) == 0
  expect tab.has_text(css(".findings"), "She carries all that the order or the ports allow.")
}

test "the order wins a tie with a depth" {
  tab = open_tab("/")
  order(tab, "34501")
  expect verdict(tab) == ["34,501 t", "The order"]
  expect tab.texts(css(".reason")) == ["The order is for exactly 34,501 t."]
  expect tab.texts(css(".binding")) == ["The order 34,501 t", "Depth at Miller’s Reach 34,501 t"]
}

test "she lightens no more than she must, and keeps to a least and to the order" {
  tab = open_by_tons()
  expect verdict(tab) == ["38,066 t", "The load line"]
  expect moves(tab) == ["+38,066 t", "–", "−10,466 t", "−27,600 t"]
  expect tab.texts(css(".ladder span")) == [
    "The load line",
    "Hold volume",
    "Depth at Tamsin Bay",
    "Depth at Port Sorrel",
    "Depth at Halfway Rock",
  ]
  enter(tab, "At least at Tamsin Bay", "15000")
  expect moves(tab) == ["+38,066 t", "–", "−15,000 t", "−23,066 t"]
  enter(tab, "At least at Tamsin Bay", "")
  order(tab, "20000")
  expect moves(tab) == ["+20,000 t", "–", "0 t", "−20,000 t"]

  // She still calls at Tamsin Bay.
  tab.type("Moment of the voyage", "450")
  expect tab.texts(css(".viewer h2")) == ["Calling at Tamsin Bay"]
}

test "mosts set the load with a depth, or by themselves" {
  tab = open_by_tons()
  enter(tab, "At most at Tamsin Bay", "8000")
  expect verdict(tab) == ["35,600 t", "Depth at Miller’s Reach"]
  expect tab.texts(css(".reason")) == [
    "Arriving at Miller’s Reach with 27,600 t of cargo, she draws 8.50 m in fresh water. "
      + "The port has 9.00 m, and 0.50 m must stay under her keel. "
      + "Before that, Tamsin Bay takes at most 8,000 t.",
  ]
  enter(tab, "At most at Miller’s Reach", "20000")
  expect tab.texts(css(".load, .why h2, .reason")) == [
    "28,000 t",
    "What the discharging ports take",
    "Tamsin Bay takes at most 8,000 t and Miller’s Reach takes at most 20,000 t.",
  ]
  expect tab.texts(css(".ladder li")) == [
    "What the discharging ports take 28,000 t",
    "Depth at Miller’s Reach 35,600 t",
    "The load line 38,066 t",
    "Hold volume 39,200 t",
    "Depth at Tamsin Bay 46,423 t",
    "Depth at Port Sorrel 48,127 t",
    "Depth at Halfway Rock 64,203 t",
  ]
}

test "a tie goes to the order, then to the loading ports, and then to the discharging ports" {
  tab = open_by_tons()
  enter(tab, "At most at Tamsin Bay", "8000")
  enter(tab, "At most at Miller’s Reach", "20000")
  enter(tab, "At most at Port Sorrel", "28000")
  expect tab.texts(css(".why h2, .reason"))
    == ["What the loading ports have", "Port Sorrel has at most 28,000 t."]
  order(tab, "28000")
  expect verdict(tab) == ["28,000 t", "The order"]
  expect tab.texts(css(".binding span"))
    == ["The order", "What the loading ports have", "What the discharging ports take"]
}

test "fuel that would put her too deep before she discharges lowers the offer" {
  // At 9.70 m she displaces 44,587 t, of which 9,800 t is her own and 1,500 t is fuel.
  tab = open_with_tamsin_bay_shallow()
  expect verdict(tab) == ["33,287 t", "Depth at Tamsin Bay"]
  expect tab.texts(css(".reason, .blame")) == [
    "Refueling first at Tamsin Bay with 33,287 t of cargo, she draws 9.70 m in salt water. "
      + "The port has 10.20 m, and 0.50 m must stay under her keel.",
    "Filling the tanks at Tamsin Bay puts 1,348 t more fuel aboard than she needs at that point.",
  ]
  tab.click("Fuel first at Tamsin Bay")
  expect verdict(tab) == ["34,687 t", "Depth at Tamsin Bay"]
}

test "a call that gets 0 t can't make room for early fuel, and the reason and the sheet say so" {
  tab = open_with_tamsin_bay_shallow()
  tab.click("By tons")
  expect verdict(tab) == ["33,287 t", "Depth at Tamsin Bay"] and moves(tab)[2] == "0 t"
  expect shown(tab) == ["Leaving Tamsin Bay", "9.70 m", "0.50 m", "33,287 t", "1,500 t"]
  expect tab.texts(css(".reason, .blame")) == [
    "Refueling first at Tamsin Bay with 33,287 t of cargo, she draws 9.70 m in salt water. "
      + "The port has 10.20 m, and 0.50 m must stay under her keel.",
    "Filling the tanks at Tamsin Bay puts 1,348 t more fuel aboard than she needs at that point.",
  ]
  expect marked(tab)
    == ["Tamsin Bay 1,855 0 t 100 → 1,500 t Fuel first 9.43 m → 9.70 m 10.20 m salt 0.50 m"]
  tab.click("Fuel first at Tamsin Bay")
  expect verdict(tab)[0] == "34,687 t" and marked(tab).is_empty()
}

test "a route with no fuel, or no loading, is refused in words" {
  tab = open_route("A shallow river")
  tab.type("Fuel at Port Sorrel", "No fuel")
  expect verdict(tab)[1]
    == "She is 113 t of fuel short of reaching Halfway Rock with the 100 t reserve."
  tab.type("Cargo at Port Sorrel", "No cargo")
  expect verdict(tab)[1] == "No port loads cargo. Set one of the calls to Load."
}

test "the first port that discharges too early is named" {
  tab = open_route("A shallow river")
  tab.type("Cargo at Halfway Rock", "Discharge")
  tab.type("Cargo at Miller’s Reach", "Load")
  expect verdict(tab)[1]
    == "Halfway Rock discharges before the loading is over. Put the loading ports first."
}

test "a port that's too shallow for the empty ship has her aground" {
  tab = open_route("A shallow river")
  enter(tab, "Depth at Port Sorrel", "2")

  // She has 50 t of fuel to spare, but would be aground without it.
  expect tab.texts(css(".load, .reason, .blame")) == [
    "No offer",
    "Port Sorrel allows a draft of 1.50 m. With 150 t of fuel and no cargo, she already draws 2.97 m.",
  ]
  expect tab.is_visible("Aground")
}

// Each entry is a field and its tons.
fn refusal_of(entries: [(Str, Str)]) -> Text {
  tab = open_by_tons()
  for (field, tons) in entries { enter(tab, field, tons) }

  expect verdict(tab)[0] == "No offer"
  verdict(tab)[1]
}

test "a least over its most is refused" {
  expect refusal_of([("At least at Tamsin Bay", "9000"), ("At most at Tamsin Bay", "8000")])
    == "Tamsin Bay’s least, 9,000 t, is over its most, 8,000 t."
}

test "leasts that break a depth or the load line by themselves are refused" {
  expect refusal_of([("At least at Miller’s Reach", "30000")])
    == "Arriving at Miller’s Reach, 30,000 t must be aboard, and the depth there has room for 27,600 t."
  expect refusal_of([("At least at Miller’s Reach", "39000")])
    == "Leaving Tamsin Bay, 39,000 t must be aboard, and the load line has room for 38,223 t."
}

test "leasts that don't fit beside the early fuel are refused" {
  tab = open_route("An order in tons")
  enter(tab, "Depth at Tamsin Bay", "7.80")
  refuel_first(tab, "Tamsin Bay", "Fill tanks")

  // At 7.30 m she displaces 37,515 t, of which 11,800 t is her own and 2,000 t is fuel.
  expect verdict(tab) == [
    "No offer",
    "Refueling first at Tamsin Bay, 25,000 t must be aboard, and the depth there has room for 23,715 t.",
  ]
}

test "leasts that add up to more than the greatest load are refused" {
  set_time_limit(120s)
  expect refusal_of([("At least at Tamsin Bay", "12000"), ("At least at Miller’s Reach", "27600")])
    == "The discharging ports need 39,600 t, and the load line allows 38,066 t, which is 1,534 t short."
  expect refusal_of([("At least at Port Sorrel", "36000"), ("At most at Tamsin Bay", "8000")])
    == "The loading ports need 36,000 t, and the depth at Miller’s Reach allows 35,600 t, "
      + "which is 400 t short. Before that, Tamsin Bay takes at most 8,000 t."
  expect refusal_of([("At most at Port Sorrel", "5000"), ("At least at Tamsin Bay", "8000")])
    == "The discharging ports need 8,000 t, and the loading ports have 5,000 t, which is 3,000 t short."
}

test "an order that she can't meet is refused with its shortfall" {
  tab = open_tab("/")
  order(tab, "38000", more_or_less: "5")
  expect verdict(tab) == [
    "No offer",
    "The order needs 36,100 t, and the depth at Miller’s Reach allows 34,501 t, which is 1,599 t short.",
  ]
  expect tab.texts(css(".suggestions li")) == [
    "Send Long Harvest instead No more time at sea 39,900 t Apply",
    "Divide by tons Only if the ports agree to that split 38,066 t Apply",
    "Find 9.30 m at Miller’s Reach Only if a tide or another berth really has it 36,376 t Apply",
  ]
  tab.click("Oats")
  expect verdict(tab)[1]
    == "The order needs 36,100 t, and hold volume would allow 25,126 t, which is 10,974 t short."
}

test "an order that's under the ports' leasts is refused, and no change helps" {
  tab = open_by_tons()
  enter(tab, "At least at Tamsin Bay", "25000")
  order(tab, "20000")
  expect verdict(tab)[1]
    == "The discharging ports need 25,000 t, and the order allows 20,000 t, which is 5,000 t short."
  expect tab.count(css(".suggestions li")) == 0
  expect tab.is_visible(
    "None of the usual changes helps by itself. Try other tons, or another route."
  )
}

test "an order that's over the ports' mosts is refused" {
  tab = open_by_tons()
  enter(tab, "At most at Tamsin Bay", "8000")
  enter(tab, "At most at Miller’s Reach", "20000")
  order(tab, "30000")
  expect verdict(tab)[1]
    == "The order needs 30,000 t, and the discharging ports take 28,000 t, which is 2,000 t short."
}

test "two fills share the blame, until each is given up" {
  tab = open_route("Too much fuel")
  tab.type("Fuel at Kestrel Sound", "Fill tanks")
  enter(tab, "Depth at Cape Lantern", "12")

  // At 11.50 m she carries 51,545 t. The first leg burns 124 t, so that's all the second fill
  // takes.
  expect tab.texts(css(".load, .blame")) == [
    "49,739 t",
    "She has 1,706 t more fuel aboard than she needs at that point. "
      + "Filling the tanks at Halfway Rock accounts for 124 t. "
      + "Filling the tanks at Kestrel Sound accounts for 1,582 t.",
  ]
  tab.type("Fuel at Halfway Rock", "Just enough")
  expect tab.texts(css(".load, .blame")) == [
    "49,863 t",
    "Filling the tanks at Kestrel Sound puts 1,582 t more fuel aboard than she needs at that point.",
  ]
  tab.type("Fuel at Kestrel Sound", "Just enough")
  expect tab.texts(css(".load, .blame")) == ["51,445 t"]
}

test "a fill that took nothing is named last, after the choices that share the blame" {
  tab = open_route("A shallow river")
  tab.click("Remove Miller’s Reach")
  for port in ["Port Sorrel", "Halfway Rock"] { tab.type("Fuel at {port}", "Fill tanks") }
  enter(tab, "Depth at Tamsin Bay", "10.00")
  tab.click("Speed & fuel")
  enter(tab, "Starting fuel", "1500")
  expect tab.texts(css(".load, .blame")) == [
    "32,419 t",
    "She has 1,243 t more fuel aboard than she needs at that point. "
      + "Filling the tanks at Halfway Rock accounts for 163 t. "
      + "Starting with 1,500 t accounts for 1,080 t. "
      + "Filling the tanks at Port Sorrel would do so too.",
  ]
}

test "a fill that leaves her too deep for a port is named in the refusal" {
  tab = open_route("A shallow river")
  enter(tab, "Depth at Miller’s Reach", "3.7")
  expect verdict(tab)[0] == "1,376 t"
  tab.type("Fuel at Miller’s Reach", "Fill tanks")
  expect tab.texts(css(".load, .reason, .blame")) == [
    "No offer",
    "Miller’s Reach allows a draft of 3.20 m. With 1,500 t of fuel and no cargo, she already draws 3.26 m.",
    "Filling the tanks at Miller’s Reach puts 1,400 t more fuel aboard than she needs at that point.",
  ]
}

test "spare fuel is blamed where the leasts don't fit" {
  tab = open_by_tons()
  enter(tab, "At least at Miller’s Reach", "27000")
  tab.type("Fuel at Tamsin Bay", "Fill tanks")

  // The last leg burns 52 t, so she arrives with 1,448 t and not 100 t.
  expect tab.texts(css(".reason, .blame")) == [
    "Arriving at Miller’s Reach, 27,000 t must be aboard, and the depth there has room for 26,252 t.",
    "Filling the tanks at Tamsin Bay puts 1,348 t more fuel aboard than she needs at that point.",
  ]
}

test "spare fuel is blamed for a shortfall, but not once the order is met" {
  tab = open_tab("/")
  tab.click("Too much fuel")
  order(tab, "61000")
  expect tab.texts(css(".load, .reason, .blame")) == [
    "No offer",
    "The order needs 61,000 t, and the load line allows 60,000 t, which is 1,000 t short.",
    "Filling the tanks at Halfway Rock puts 1,706 t more fuel aboard than she needs at that point.",
  ]
  order(tab, "60000")
  expect verdict(tab) == ["60,000 t", "The order"] and tab.count(css(".blame")) == 0
}
