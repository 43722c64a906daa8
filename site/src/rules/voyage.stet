// Everything that the operator chooses. Each number's type has its range, so a field and a saved
// voyage are held to the same limits.
import json { Json }
import ./cargoes { Cargo, Hundredths, Stowage }
import ./figures { Figures }
import ./holds { Hold }
import ./limits { Stage }
import ./ports { Depth, Port }
import ./vessels { Vessel }
import ./voyage_v1 { VoyageV1 }
import ./water { Water }

pub type Tenths = Decimal(1)
pub type Knots = Tenths where 9.0 <= it <= 15.0
pub type Clearance = Hundredths where 0.00 <= it <= 2.00
pub type FuelTons = Int where 0 <= it <= 2_500
pub type Margin = Int where 0 <= it <= 50
pub type Share = Int where 1 <= it <= 100
pub type CargoTons = Int where 1 <= it <= 100_000
pub type Leeway = Int where 0 <= it <= 20

pub table Work | label: Str {
  load         | "Load"
  discharge    | "Discharge"
  no_cargo     | "No cargo"
}

pub table Refuel | label: Str {
  no_fuel        | "No fuel"
  just_enough    | "Just enough"
  fill_tanks     | "Fill tanks"
}

pub table Division | label: Str {
  by_shares        | "By shares"
  by_tons          | "By tons"
}

pub Work is Json
pub Refuel is Json
pub Division is Json

// `share` is this call's part of all the loading, or of all the discharging. If the cargo is
// divided by tons, `at_least` and `at_most` count in its place.
pub data Call is Json {
  key port: Port,
  work: Work,
  share: Share,
  refuel: Refuel,
  at_least: CargoTons? = none,
  at_most: CargoTons? = none,
  // This is kept even while the call has no such choice, and then it has no effect.
  is_fuel_first: Bool = false,
}

pub fn Call.new(port: Port, work: Work, refuel: Refuel = :no_fuel, share: Share = 50) -> Call {
  Call { port, work, share, refuel }
}

pub fn Call.can_refuel_first(self) -> Bool { @work != :no_cargo and @refuel != :no_fuel }
pub fn Call.refuels_first(self) -> Bool { @is_fuel_first and @can_refuel_first() }

// A route has at least two calls, and calls at no port twice.
pub type Route = List<Call> where is_route(it)

pub fn is_route(calls: [Call]) -> Bool {
  2 <= calls.size <= Port.all.size
    and calls.all(call => calls.count(other => other.port == call.port) == 1)
}

pub data Voyage {
  vessel: Vessel,
  cargo: Cargo,
  calls: Route,
  figures: Figures = Figures(),
  // The water that has to be left under the keel in every port.
  clearance: Clearance = 0.50,
  knots: Knots = 13.0,
  // The extra fuel that's allowed for bad weather, as a percentage.
  weather_margin: Margin = 10,
  // The fuel that's aboard as she arrives at the first port.
  starting_fuel: FuelTons = 150,
  reserve: FuelTons = 100,
  order: CargoTons? = none,
  // The percentage by which the load may be over or under the order.
  more_or_less: Leeway = 0,
  division: Division = :by_shares,
}

pub Voyage is Json {
  is_saved = true
  version = 2
  fn upgrade(take old: VoyageV1) -> Voyage { old.upgraded() }
}

// The place in the route of her call at this port, if she has one.
pub fn Voyage.find_call(self, port: Port) -> Size? { @calls.find_where(call => call.port == port) }

pub fn Voyage.depth_at(self, call: Int) -> Depth { @figures.depth(@calls[call].port) }
pub fn Voyage.water_at(self, call: Int) -> Water { @figures.water(@calls[call].port) }
pub fn Voyage.stowage(self) -> Stowage { @figures.stowage(@cargo) }
pub fn Voyage.closed_holds(self) -> List<Int> { @figures.closed_holds(@vessel) }

// How many times she's weighed.
pub fn Voyage.stages(self) -> Int { Stage.count(@calls.size) }

pub fn Voyage.holds(self) -> List<Hold> {
  claim result.map(hold => (hold.volume, hold.floor_tons)) == holds.sizes(@vessel)
  claim holds.are_closed(result, @closed_holds())

  holds.of(@vessel, @closed_holds())
}

// The length of the leg that ends at this call. No leg ends at the first.
pub fn Voyage.miles_to(self, call: Int) -> Int {
  if call == 0 { 0 } else { @calls[call - 1].port.miles_to(@calls[call].port) }
}

pub fn Voyage.miles(self) -> Int { List.filled_by(@calls.size, call => @miles_to(call)).sum() }

// This is to the nearest tenth of a day.
pub fn Voyage.days_at_sea(self) -> Tenths {
  Tenths.from_ratio(@miles() * 10, @knots.units * 24, :half_up) else panic("she always moves")
}
