import ./examples { Example }
import ./samples { wheat_voyage }
import ./voyage { Call }

fn advised(voyage: Voyage) -> List<(Change, Int)> {
  suggest(voyage).map(it => (it.change, it.load))
}

test "when the holds are full, no choice of fuel or port helps" {
  expect advised(Example.light_oats.voyage()) == [(Change.use_vessel(:long_harvest), 46_941)]
}

test "a shallow port is better called at after a deep one has lightened her" {
  planned = wheat_voyage([
    Call(:redcliff, :load, refuel: :just_enough),
    Call(:millers_reach, :discharge),
    Call(:tamsin_bay, :discharge),
  ])
  expect advised(planned)[0].0 == :swap(:millers_reach, :tamsin_bay)
}

test "a ship that's given too much fuel is offered less" {
  planned = Voyage { ..Example.light_oats.voyage(), starting_fuel: 900 }
  expect advised(planned).has((Change.start_with(100), 5_845))
}

test "a fuel stop isn't put off until the cargo has gone" {
  expect not suggest(Example.full_tanks.voyage()).any(it => it.change is :swap(_, _))
}
