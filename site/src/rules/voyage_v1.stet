// A voyage as it was first saved, with figures only for what it was using.
import json { Json }
import ./cargoes { Cargo, Stowage }
import ./figures { Figures }
import ./ports { Depth, Port }
import ./vessels { Vessel }
import ./voyage { Call, Clearance, FuelTons, Knots, Margin, Refuel, Share, Voyage, Work }
import ./water { Water }

pub data CallV1 is Json {
  port: Port,
  work: Work,
  share: Share,
  refuel: Refuel,
  depth: Depth,
  water: Water,
}

pub type RouteV1 = List<CallV1> where is_route(it)

fn is_route(calls: [CallV1]) -> Bool {
  2 <= calls.size <= Port.all.size
    and calls.all(call => calls.count(other => other.port == call.port) == 1)
}

pub data VoyageV1 is Json {
  vessel: Vessel,
  closed_holds: List<Int> = [],
  cargo: Cargo,
  stowage: Stowage,
  calls: RouteV1,
  clearance: Clearance = 0.50,
  knots: Knots = 13.0,
  weather_margin: Margin = 10,
  starting_fuel: FuelTons = 150,
  reserve: FuelTons = 100,
}

// Its figures count as entered.
pub fn VoyageV1.upgraded(self) -> Voyage {
  claim never panics
  claim result.closed_holds() == @closed_holds and result.stowage() == @stowage
  claim every at, call in @calls {
    result.depth_at(at) == call.depth and result.water_at(at) == call.water
  }

  var figures = Figures()
  figures.set_closed_holds(@vessel, @closed_holds)
  figures.set_stowage(@cargo, @stowage)
  for call in @calls {
    figures.set_depth(call.port, call.depth)
    figures.set_water(call.port, call.water)
  }

  Voyage {
    vessel: @vessel,
    cargo: @cargo,
    calls: @calls.map(call => Call(call.port, call.work, refuel: call.refuel, share: call.share)),
    figures,
    clearance: @clearance,
    knots: @knots,
    weather_margin: @weather_margin,
    starting_fuel: @starting_fuel,
    reserve: @reserve,
  }
}
