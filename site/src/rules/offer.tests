import ./samples { wheat_voyage }
import ./voyage { Call }
import ./ports { Port }

// These ports are 2,700 miles apart, which burns 229 t, and both are deep enough for any load.
const deep_water =
  wheat_voyage([Call(:redcliff, :load, refuel: :just_enough), Call(:cape_lantern, :discharge)])

const first_departure = Stage.leaving(0)

fn answer(voyage: Voyage) -> (Int, Cause)? {
  :offered(offer) = fit(voyage) else return none
  (offer.load, offer.cause)
}

test "in deep water, wheat reaches the load line and oats fill the holds" {
  expect answer(deep_water) == (38_375 - 329, Cause.load_line(first_departure))
  expect answer(Voyage { ..deep_water, cargo: :oats }) == (25_126, Cause.holds)
}

test "fuel that's taken later can set the load at the first port" {
  var voyage = copy deep_water
  voyage.calls.insert(1, Call(:halfway_rock, :no_cargo, refuel: :fill_tanks))
  expect answer(voyage) == (38_375 - 1_500, Cause.load_line(Stage.leaving(1)))
}

test "arriving with exactly the reserve is allowed, and a ton less is refused" {
  var voyage = Voyage { ..deep_water, starting_fuel: 329 }
  voyage.calls[0].refuel = :no_fuel
  expect fit(voyage).load() == 38_046
  voyage.starting_fuel = 328
  expect fit(voyage) == :refused(:below_reserve(1, 99))
}

test "she can't start under the reserve, or with more than her tanks hold" {
  expect fit(Voyage { ..deep_water, starting_fuel: 99 }) == :refused(:below_reserve(0, 99))
  expect fit(Voyage { ..deep_water, starting_fuel: 1_501 }) == :refused(:tanks_overfull)
}

test "a port that's too shallow for the empty ship refuses the voyage" {
  var voyage = copy deep_water
  voyage.calls.push(Call(:millers_reach, :no_cargo))
  voyage.figures.set_depth(:millers_reach, 3.00)
  expect fit(voyage) == :refused(:no_room(:depth(Stage.arriving(2))))
}

test "with every hold closed there's nothing to offer" {
  expect fit(samples.with_holds_closed(deep_water, [1, 2, 3, 4, 5])) == :refused(:no_room(:holds))
}

test "a fault in the route is named before one in the fuel, and that before a lack of room" {
  var voyage = Voyage {
    ..samples.with_holds_closed(deep_water, [1, 2, 3, 4, 5]),
    starting_fuel: 99,
  }

  expect fit(voyage) == :refused(:below_reserve(0, 99))
  voyage.calls[0].work = :no_cargo
  expect fit(voyage) == :refused(:nothing_loaded)
}

test "a route has to load and then discharge" {
  (load, discharge, wait) =
    (Call(:amberly, :load), Call(:redcliff, :discharge), Call(:northwick, :no_cargo))
  expect fit(wheat_voyage([wait, discharge])) == :refused(:nothing_loaded)
  expect fit(wheat_voyage([load, wait])) == :refused(:nothing_discharged)
  expect fit(wheat_voyage([wait, discharge, load])) == :refused(:early_discharge(1))
}

test "a tie goes to the holds, then to the earlier stage, and then to the load line" {
  // At 1.30 m³ a ton the holds take 37,688 t, which leaves 687 t of her deadweight for fuel.
  var voyage = Voyage { ..samples.with_stowage(deep_water, 1.30), starting_fuel: 687 }
  voyage.figures.set_depth(:redcliff, 10.90)  // Her load line, and the clearance.
  expect answer(voyage) == (37_688, Cause.holds)
  voyage.figures.set_stowage(:wheat, 1.25)
  expect answer(voyage) == (37_688, Cause.load_line(first_departure))

  // She leaves two ports of one depth with the same cargo and full tanks.
  voyage.calls[0] = Call(:redcliff, :load, refuel: :fill_tanks)
  voyage.calls.insert(1, Call { ..voyage.calls[0], port: :halfway_rock, work: :no_cargo })
  for port in [Port.redcliff, :halfway_rock] { voyage.figures.set_depth(port, 10.50) }
  expect answer(voyage) == (46_125 - 9_800 - 1_500, Cause.depth(first_departure))
}

test "fuel that comes before a discharge has to fit beside the whole load" {
  var voyage = copy deep_water
  voyage.calls[1].refuel = :fill_tanks
  expect answer(voyage) == (38_375 - 329, Cause.load_line(first_departure))
  voyage.calls[1].is_fuel_first = true
  expect answer(voyage) == (38_375 - 1_500, Cause.load_line(Stage.halfway(1)))

  // At 10.00 m she displaces 46,125 t.
  voyage.figures.set_depth(:cape_lantern, 10.50)
  expect answer(voyage) == (46_125 - 9_800 - 1_500, Cause.depth(Stage.halfway(1)))
}

test "fuel first never changes the fuel, or lifts the load" (seed: u32) {
  for planned in samples.voyages(seed) {
    usual = Voyage {
      ..planned,
      calls: planned.calls.map(it => Call { ..it, is_fuel_first: false }),
    }

    expect fuel.plan(planned) == fuel.plan(usual)
    expect (fit(planned).load() else 0) <= (fit(usual).load() else 0)
    if planned.calls.all(
      it => not it.is_fuel_first or it.work == :no_cargo or it.refuel == :no_fuel
    ) {
      expect fit(planned) == fit(usual)
    }
  }
}
