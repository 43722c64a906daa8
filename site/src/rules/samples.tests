import ./cargoes { Hundredths, Stowage }
import ./ports { Port }
import ./vessels { Vessel }
import ./voyage { Call, Knots, Margin, Route, Voyage }

// Marigold, with wheat, at 13 knots and with a margin of 10%. She starts with 150 t of fuel, keeps
// 100 t in reserve, and needs 0.50 m under her keel.
pub fn wheat_voyage(take calls: Route) -> Voyage {
  Voyage { vessel: :marigold, cargo: :wheat, stowage: 1.25, calls }
}

// A generated Voyage is nearly always refused, so tests generate this and build a voyage from it.
pub data Sketch {
  vessel: Vessel,
  closed_hold: HoldNumber?,
  stowage: Stowage,
  knots: Knots,
  weather_margin: Margin,
  spare_fuel: u8,
  first: Call,
  between: List<Call>,
  last: Call,
}

type HoldNumber = Int where 1 <= it <= 7

// The calls are put in an order that works, and their depths are folded into 5 to 15 m, where a
// depth matters.
pub fn Sketch.voyage(self) -> Voyage {
  var calls: List<Call> = [Call { ..@first, work: :load }]
  calls.extend(@between[..min(@between.size, 8)].sorted_by(call => call.work == :discharge))
  calls.push(Call { ..@last, work: :discharge })
  if calls[0].refuel == :no_fuel { calls[0].refuel = :just_enough }

  var unused: List<Port> = Port.all
  for edit call in calls {
    call.port = unused.remove(Int(call.port) % unused.size)
    call.depth = Hundredths.units(500 + call.depth.units % 1000)
  }

  Voyage {
    ..wheat_voyage(calls),
    vessel: @vessel,
    closed_holds: if @closed_hold is some(number) { [number] } else { [] },
    stowage: @stowage,
    knots: @knots,
    weather_margin: @weather_margin,
    starting_fuel: 100 + Int(@spare_fuel),
  }
}
