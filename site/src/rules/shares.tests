fn moves(calls: [Call], load: Size) -> List<(Int, Int)> {
  List
    .filled_by(calls.size, at => handle_one(calls, at, load))
    .map(it => (it.loaded, it.discharged))
}

test "a load that doesn't divide evenly loses no ton" {
  calls = [
    Call(:amberly, :load, share: 1),
    Call(:port_sorrel, :load, share: 2),
    Call(:halfway_rock, :no_cargo),
    Call(:tamsin_bay, :discharge, share: 70),
    Call(:millers_reach, :discharge, share: 30),
  ]
  expect moves(calls, 1_001) == [(333, 0), (668, 0), (0, 0), (0, 701), (0, 300)]
}

test "a port that sees a part of the cargo allows a larger load" {
  third = Portion { part: 1, whole: 3 }
  expect third.largest_load(100) == 302
  expect third.tons(302) == 100 and third.tons(303) == 101
}

test "a port that sees no cargo sets no limit, unless the empty ship is too deep" {
  nothing = Portion { part: 0, whole: 3 }
  expect nothing.largest_load(0) is none
  expect nothing.largest_load(-1) == -1
}

test "a discharge between two loads is found" {
  (load, discharge) = (Call(:amberly, :load), Call(:redcliff, :discharge))
  expect early_discharge([load, discharge, load, discharge]) == 1
  expect early_discharge([discharge, load]) == 0
  expect early_discharge([load, load, discharge, discharge]) is none
}
