import ./samples { wheat_voyage }
import ./voyage { Call }

const river_to_river = wheat_voyage([
  Call(:amberly, :load),
  Call(:tamsin_bay, :discharge, share: 25),
  Call(:millers_reach, :discharge, share: 75),
])

const tanks = [
  Tanks { arrival: 150, departure: 500 },
  Tanks { arrival: 200, departure: 200 },
  Tanks { arrival: 140, departure: 140 },
]

fn allowed(cause: Cause) -> Int? { allowed_by(river_to_river, tanks, cause) }

test "each limit allows for the fuel and the part of the cargo that's aboard" {
  expect allowed(:holds) == 39_200
  expect allowed(:load_line(Stage.leaving(0))) == 38_375 - 500
  expect allowed(:depth(Stage.arriving(0))) is none

  // At 10.00 m she displaces 45,000 t of fresh water, and at 7.50 m she displaces 32,500 t.
  expect allowed(:depth(Stage.leaving(0))) == 45_000 - 9_800 - 500
  expect allowed(:depth(Stage.arriving(2))) == 30_081  // Three quarters of that is 22,560 t.
}

test "the tightest limit can be a port that sees only a part of the cargo" {
  expect tightest(river_to_river, tanks) == Limit { cause: :depth(Stage.arriving(2)), tons: 30_081 }
}
