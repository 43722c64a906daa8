import ./samples { wheat_voyage }
import ./voyage { Call }

// The legs are 1,851 and 1,855 miles long.
fn crossing(first: Refuel, second: Refuel) -> Voyage {
  wheat_voyage([
    Call(:amberly, :load, refuel: first),
    Call(:halfway_rock, :no_cargo, refuel: second),
    Call(:tamsin_bay, :discharge),
  ])
}

fn tanks_of(voyage: Voyage) -> List<(Int, Int)> {
  plan(voyage).map(level => (level.arrival, level.departure))
}

test "a leg's burn follows the speed and the weather margin" {
  voyage = crossing(:no_fuel, :no_fuel)
  expect voyage.miles_to(1) == 1_851 and voyage.miles_to(2) == 1_855
  expect burn_to(voyage, 1) == 157  // 5.933 days × 24 t × 1.1 is 156.6 t.
  expect burn_to(Voyage { ..voyage, weather_margin: 0 }, 1) == 143
  expect burn_to(Voyage { ..voyage, knots: 10.0 }, 1) == 102  // 7.713 days × 12.01 t × 1.1.
}

test "just enough fuel reaches the next fuel stop, or the end, with the reserve" {
  expect tanks_of(crossing(:just_enough, :no_fuel)) == [(150, 414), (257, 257), (100, 100)]
  expect tanks_of(crossing(:just_enough, :just_enough)) == [(150, 257), (100, 257), (100, 100)]
}

test "full tanks need no more, and fuel is never pumped ashore" {
  expect tanks_of(crossing(:fill_tanks, :just_enough)) == [(150, 1500), (1343, 1343), (1186, 1186)]
}

test "just enough is never more than the tanks hold" {
  voyage = Voyage { ..crossing(:just_enough, :no_fuel), starting_fuel: 1_400, reserve: 1_400 }
  expect tanks_of(voyage) == [(1400, 1500), (1343, 1343), (1186, 1186)]
}
