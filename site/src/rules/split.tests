import ./model
import ./offer { Refusal, fit }
import ./samples { wheat_voyage }
import ./terms { Need }
import ./voyage { CargoTons, Route }

fn by_tons(take calls: Route) -> Voyage { Voyage { ..wheat_voyage(calls), division: :by_tons } }

fn moves(planned: Voyage) -> List<Int>? {
  :offered(made) = fit(planned) else return none
  made.handled.map(it => it.loaded - it.discharged)
}

// The legs burn 94 t and 254 t. So Amberly has room for 35,200 - 194 t, and the load line for
// 38,375 - 354 t on leaving Kestrel Sound.
fn loaded(least: CargoTons?, most: CargoTons?, order: CargoTons?) -> List<Int>? {
  calls: List<Call> = [
    Call(:amberly, :load, refuel: :just_enough),
    Call { ..Call(:kestrel_sound, :load, refuel: :just_enough), at_least: least, at_most: most },
    Call(:cape_lantern, :discharge),
  ]
  moves(Voyage { ..by_tons(calls), order })
}

test loaded {
  none, none, none     => [35_006, 3_015, -38_021]
  5_000, none, none    => [33_021, 5_000, -38_021]
  none, 1_000, none    => [35_006, 1_000, -36_006]
  none, none, 20_000   => [20_000, 0, -20_000]
  20_000, none, 20_000 => [0, 20_000, -20_000]
  20_001, none, 20_000 => none
}

test "a limit with no room for cargo can be passed empty, but not one that she's too deep for" {
  var planned = by_tons([
    Call(:redcliff, :load, refuel: :just_enough),
    Call(:cape_lantern, :discharge),
    Call(:millers_reach, :discharge),
  ])

  // At 2.98 m she displaces 9,900 t, which is her own weight and the reserve.
  planned.figures.set_depth(:millers_reach, 3.48)
  expect moves(planned).map(it => it[2]) == 0
  planned.figures.set_depth(:millers_reach, 3.47)
  expect fit(planned) == :refused(:no_room(:depth(Stage.arriving(2))))
}

// The refusal that's due for the terms, if there's nothing else wrong.
fn due_refusal(planned: Voyage) -> Refusal? {
  is_by_tons = planned.division == :by_tons
  for at, call in planned.calls {
    is_over = call.at_least is some(least) and call.at_most is some(most) and least > most
    if is_by_tons and call.work != :no_cargo and is_over { return :least_over_most(at) }
  }

  for index, light in try model.sail_by_shares(planned, load: 0) {
    parts = model.parcels_at(planned, index)
    if not is_by_tons or parts.ashore.is_empty() { continue }
    tons = model.leasts(parts.aboard)
    cause =
      model.broken_at(planned, index, model.Aboard { ..light, cargo: tons }).first() else continue
    room = tons.partition_point(
      cargo => not model.broken_at(planned, index, model.Aboard { ..light, cargo: cargo + 1 })
        .has(cause)
    )
    return :overloaded(Overload { cause, tons, room })
  }

  var needs: List<Need> = [Need { term: :order, tons: model.order_least(planned) }]
  if is_by_tons {
    needs.push(Need { term: :loading_ports, tons: model.leasts(model.working(planned, :load)) })
    needs.push(Need {
      term: :discharging_ports,
      tons: model.leasts(model.working(planned, :discharge)),
    })
  }

  need = needs.sorted_by(it => -it.tons)[0]
  tons = need.tons.partition_point(load => model.broken_by(planned, load + 1) is some([]))
  if tons == need.tons { return none }
  :falls_short(need, limits.Limit { cause: try model.broken_by(planned, tons + 1)?.first(), tons })
}

test "the terms are refused after every other fault, in order, and with the model's figures" (
  seed: u32,
) {
  for planned in samples.voyages(seed) {
    refusal: Refusal? = if fit(planned) is :refused(it) { it } else { none }
    if model.broken_by(planned, load: 1) is some([]) {
      expect refusal == due_refusal(planned)
    } else {
      expect refusal is not (none | some(:least_over_most(_) | :overloaded(_) | :falls_short(_, _)))
    }
  }
}
