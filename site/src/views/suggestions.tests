import json
import test_tabs { BrowserTab, css, open_blank_tab, open_tab }
import ../helpers {
  add_port, closed_holds, enter, moves, open_by_tons, open_route, open_with_tamsin_bay_shallow,
  ports_called, verdict,
}
import ../rules/examples { Example }
import ../rules/model
import ../rules/ports { Port }
import ../rules/samples
import ../rules/voyage { Call }

with test_tabs

test "a suggestion gains just what it says" {
  tab = open_tab("/")
  tab.click("Too much fuel")
  expect tab.texts(css(".suggestions li"))
    .has("Take just enough fuel at Halfway Rock No more time at sea +1,706 t Apply")
  tab.click("Apply: Take just enough fuel at Halfway Rock")
  expect verdict(tab)[0] == "61,706 t" and tab.count(css(".blame")) == 0

  // The last leg then burns 145 t and not 194 t, and the 2,992 miles take 11.3 days and not 9.6.
  expect tab.texts(css(".suggestions li"))
    .has("Slow to 11.0 knots 1.7 more days at sea +49 t Apply")
}

test "a refused voyage is offered a way out" {
  tab = open_tab("/")
  tab.click("Route")
  tab.type("Fuel at Port Sorrel", "No fuel")
  expect tab.is_visible("What would make it work")
  tab.click("Apply: Take just enough fuel at Port Sorrel")
  expect verdict(tab)[0] == "34,501 t"
}

test "dividing by tons is suggested by shares, and not once it's done" {
  tab = open_tab("/")
  expect tab.texts(css(".suggestions li"))
    .has("Divide by tons Only if the ports agree to that split +3,565 t Apply")
  tab.click("Apply: Divide by tons")
  expect verdict(tab) == ["38,066 t", "The load line"]
    and not tab.is_visible("Apply: Divide by tons")
  expect moves(tab)[2..] == ["−10,466 t", "−27,600 t"]
}

test "dividing by tons keeps to the tons that a call has kept" {
  tab = open_by_tons()
  enter(tab, "At most at Tamsin Bay", "8000")
  tab.click("By shares")
  expect tab.texts(css(".suggestions li"))
    .has("Divide by tons Only if the ports agree to that split +1,099 t Apply")
  tab.click("Apply: Divide by tons")
  expect verdict(tab)[0] == "35,600 t" and tab.value("At most at Tamsin Bay") == "8000"
}

test "a suggestion allows for the early fuel, and leaves it ticked" {
  tab = open_with_tamsin_bay_shallow()
  tab.click("Apply: Find 10.50\u{a0}m at Tamsin Bay")
  expect verdict(tab)[0] == "34,825 t"  // At 10.00 m she displaces 46,125 t.
  tab.click("Apply: Take no fuel at Tamsin Bay")
  tab.type("Fuel at Tamsin Bay", "Fill tanks")
  expect verdict(tab)[0] == "34,825 t" and tab.is_checked("Fuel first at Tamsin Bay")
}

test "another ship is suggested with her own holds closed" {
  tab = open_tab("/")
  for button in ["A closed hold", "Prairie Star"] { tab.click(button) }
  expect verdict(tab)[0] == "61,614 t" and closed_holds(tab).is_empty()
  expect tab.texts(css(".suggestions li", showing: "Send"))
    == ["Send Long Harvest instead No more time at sea +14,386 t Apply"]
  tab.click("Apply: Send Long Harvest instead")
  expect verdict(tab)[0] == "76,000 t" and closed_holds(tab) == ["4"]
}

test "using every hold opens only the present ship's" {
  tab = open_tab("/")
  for button in ["A closed hold", "Prairie Star", "Use hold 1", "Use hold 2"] { tab.click(button) }
  expect verdict(tab)[0] == "45,500 t"
  tab.click("Long Harvest")
  expect verdict(tab)[0] == "76,000 t" and closed_holds(tab) == ["4"]
  tab.click("Apply: Use every hold")
  expect verdict(tab)[0] == "80,067 t"
  tab.click("Prairie Star")
  expect verdict(tab)[0] == "45,500 t" and closed_holds(tab) == ["1", "2"]
}

test "it says so when nothing helps" {
  tab = open_tab("/")
  tab.click("A closed hold")
  tab.click("Oats")
  tab.click("Apply: Use every hold")
  expect tab.count(css(".suggestions li")) == 0
  expect tab.has_text(css(".findings"), "None of the usual changes helps")
}

test "a short detour isn't said to cost no time" {
  tab = open_tab("/")
  for button in ["Route", "Remove Miller’s Reach", "Remove Halfway Rock"] { tab.click(button) }

  // That's 3,772 miles and not 3,760, which takes nearly an hour longer.
  expect tab.texts(css(".suggestions li > span"))
    .has("Stop for fuel at Halfway Rock after Port Sorrel Under 0.1 more days at sea")
}

fn fuel_stops(tab: BrowserTab) -> List<Text> {
  tab.texts(css(".suggestions li", showing: "Stop for fuel"))
}

test "a fuel stop is found on a leg where its port is further out of the way" {
  tab = open_route("Too much fuel")
  tab.type("Change Cape Lantern", "Redcliff")
  tab.type("Change Halfway Rock", "Cape Lantern")
  tab.type("Change Kestrel Sound", "Halfway Rock")
  tab.type("Cargo at Cape Lantern", "Discharge")
  tab.type("Fuel at Cape Lantern", "No fuel")
  expect verdict(tab)[0] == "61,420 t"

  // That's 143 more miles.
  expect fuel_stops(tab)
    == ["Stop for fuel at Saint Odile after Cape Lantern 0.5 more days at sea +169 t Apply"]
  tab.click("Apply: Stop for fuel at Saint Odile after Cape Lantern")
  expect verdict(tab)[0] == "61,589 t"
  expect ports_called(tab) == ["Halfway Rock", "Cape Lantern", "Saint Odile", "Redcliff"]
  expect tab.texts(css("#call-table tbody tr > :nth-child(4)"))[2] == "100 → 285 t"
}

test "the fuel stop that gains most is named, whichever leg it's on" {
  tab = open_tab("/")
  for button in ["A closed hold", "Wheat", "Use hold 4", "Route"] { tab.click(button) }
  add_port(tab, "Amberly")
  tab.press_in("Move Amberly", "space")
  for key in ["down", "space"] { tab.press(key) }

  expect verdict(tab)[0] == "46,850 t"
  expect fuel_stops(tab)
    == ["Stop for fuel at Port Sorrel after Amberly 1.7 more days at sea +361 t Apply"]
}

test "of two fuel stops that give the same load and miles, the one on the earlier leg is named" {
  var planned = Voyage { ..Example.light_oats.voyage(), starting_fuel: 350 }
  planned.calls = [
    Call(:amberly, :load),
    Call(:tamsin_bay, :discharge),
    Call(:saint_odile, :discharge),
    Call(:kestrel_sound, :discharge),
  ]
  for after in [Port.amberly, :saint_odile] {
    var stopping = copy planned
    advice.apply(edit stopping, :stop_for_fuel(:halfway_rock, after))
    expect (model.greatest_load(stopping), model.miles(stopping)) == (5_845, 7_355)
  }

  tab = open_blank_tab()
  tab.store(:local, "voyage", json.encode(planned))
  tab.visit("/")
  expect verdict(tab)[1]
    == "She is 36 t of fuel short of reaching Kestrel Sound with the 100 t reserve."
  tab.click("Apply: Stop for fuel at Halfway Rock after Amberly")
  expect verdict(tab)[0] == "5,845 t"
  expect ports_called(tab)
    == ["Amberly", "Halfway Rock", "Tamsin Bay", "Saint Odile", "Kestrel Sound"]
  expect tab.texts(css("#call-table tbody tr > :nth-child(4)"))[1] == "278 → 315 t"
}

test "a fuel stop isn't suggested at a port that was said to be too shallow" {
  tab = open_route("A shallow river")
  tab.click("Remove Miller’s Reach")
  enter(tab, "Depth at Halfway Rock", "9.50")
  tab.click("Remove Halfway Rock")
  expect verdict(tab)[0] == "37,956 t"
  expect tab.texts(css(".suggestions li", showing: "Stop for fuel"))
    == ["Stop for fuel at Saint Odile after Port Sorrel 0.6 more days at sea +125 t Apply"]
  add_port(tab, "Halfway Rock")
  expect tab.value("Depth at Halfway Rock") == "9.50" and verdict(tab)[0] == "30,943 t"
}

test "a detour that only burns fuel isn't suggested as a fuel stop" {
  tab = open_route("Too much fuel")
  tab.type("Change Cape Lantern", "Saint Odile")
  expect verdict(tab)[0] == "49,633 t" and fuel_stops(tab).is_empty()
  expect tab.texts(css(".suggestions li"))
    .has("Take no fuel at Halfway Rock No more time at sea +1,812 t Apply")
  tab.click("An order in tons")
  expect fuel_stops(tab)
    == ["Stop for fuel at Port Sorrel after Amberly 3.7 more days at sea +43 t Apply"]
}

test "a change is said to cost no time just when it doesn't" (seed: u32) {
  for planned in samples.voyages(seed) {
    stops = Port.all.map(port => Change.stop_for_fuel(port, planned.calls[0].port))
    for change in stops + [Change.slow_to(9.0), :open_holds(planned.vessel)] {
      var other = copy planned
      advice.apply(edit other, change)
      is_longer =
        model.miles(other) * planned.knots.units > model.miles(planned) * other.knots.units
      said = price(planned, Suggestion { change, voyage: other, load: 1 })
      expect (said == "No more time at sea") == not is_longer
    }
  }
}

test title {
  :refuel(:amberly, :no_fuel)         => "Take no fuel at Amberly"
  :refuel(:amberly, :fill_tanks)      => "Fill the tanks at Amberly"
  :stop_for_fuel(:redcliff, :amberly) => "Stop for fuel at Redcliff after Amberly"
  :start_with(1_500)                  => "Start with 1,500\u{a0}t of fuel"
  :deepen(:amberly, 10.80)            => "Find 10.80\u{a0}m at Amberly"
  :swap(:amberly, :redcliff)          => "Call at Redcliff before Amberly"
  :use_vessel(:marigold)              => "Send Marigold instead"
}
