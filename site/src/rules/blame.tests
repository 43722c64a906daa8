import ./samples { wheat_voyage }
import ./voyage { Call, Refuel }

// The legs burn 157 t each, and she starts with 150 t. The last port is the one that limits her.
fn blamed_for(first: Refuel, second: Refuel, last: Refuel) -> List<(Choice, Int)> {
  var planned = wheat_voyage([
    Call(:amberly, :load, refuel: first),
    Call(:halfway_rock, :no_cargo, refuel: second),
    Call(:tamsin_bay, :discharge, refuel: last),
  ])
  planned.figures.set_depth(:tamsin_bay, 8.00)
  :offered(made) = offer.fit(planned) else panic("the voyage was refused")
  of(planned, :offered(made)).map(it => (it.choice, it.tons))
}

test blamed_for {
  :just_enough, :just_enough, :no_fuel    => []
  :just_enough, :just_enough, :fill_tanks => []
  :just_enough, :fill_tanks, :no_fuel     => [(:fill_at(1), 1_243)]
  :fill_tanks, :just_enough, :fill_tanks  => [(:fill_at(0), 1_086)]
  :fill_tanks, :fill_tanks, :no_fuel      => [(:fill_at(1), 157), (:fill_at(0), 1_086)]
}

test "giving up each blamed choice in turn lightens her by just its tons" (seed: u32) {
  drawn = samples.voyages(seed)
  for planned in drawn + drawn.map(it => Voyage { ..it, starting_fuel: it.vessel.tank_tons }) {
    :offered(made) = offer.fit(planned) else continue
    stage = made.cause.stage() else continue
    var thrifty = copy planned, aboard = stage.fuel(planned, made.tanks)

    for blame in of(planned, :offered(made)) {
      match blame.choice {
        :starting_fuel => thrifty.starting_fuel -= blame.tons
        :fill_at(call) => thrifty.calls[call].refuel = :just_enough
      }

      aboard -= blame.tons
      expect stage.fuel(thrifty, fuel.plan(thrifty)) == aboard
      expect (offer.fit(thrifty).load() else 0) >= made.load
    }

    // No other fill is to blame, and nor is a ton more of the starting fuel.
    for at, call in planned.calls {
      if call.refuel == :fill_tanks { thrifty.calls[at].refuel = :just_enough }
    }

    expect stage.fuel(thrifty, fuel.plan(thrifty)) == aboard
    thrifty.starting_fuel = max(0, thrifty.starting_fuel - 1)
    expect stage.fuel(thrifty, fuel.plan(thrifty)) == aboard
      or offer.fit(thrifty) is :refused(:below_reserve(_, _))
  }
}
