// Chooses how a load is divided by tons: of the splits that fit, the one with the most cargo aboard
// at every point.
import ./fuel { Tanks }
import ./limits { Cause, Stage }
import ./parcels
import ./shares { Handling }
import ./voyage { Call, Voyage }

// A limit that has less room than the leasts of the parcels that are aboard there.
pub data Overload { cause: Cause, tons: Int, room: Int }

// This leaves out the stages that have every parcel aboard, where a limit bounds the load itself.
pub fn first_overload(voyage: Voyage, levels: [Tanks]) -> Overload? {
  for index in 0..2 * voyage.calls.size {
    stage = Stage { index }
    tons = parcels.leasts_aboard(voyage.calls, stage.calls_done()) else continue
    under_line = limits.load_line_room(voyage, levels, stage)
    if tons > under_line {
      return Overload { cause: :load_line(stage), tons, room: under_line }
    }

    in_port = limits.depth_room(voyage, levels, stage)
    if tons > in_port {
      return Overload { cause: :depth(stage), tons, room: in_port }
    }
  }

  none
}

pub spec fn is_first_overload(voyage: Voyage, levels: [Tanks], overload: Overload) -> Bool {
  stage = overload.cause.stage() else return false
  (tons, fuel_tons) = (overload.tons, stage.fuel(levels))
  stage.call() < voyage.calls.size
    and parcels.leasts_aboard(voyage.calls, stage.calls_done()) == tons
    and tons > overload.room
    and (every index in 0..stage.index { bears_the_leasts(voyage, levels, Stage { index }) })
    and every cargo: Int {
      (cargo <= overload.room)
        == (if overload.cause is :load_line(_) {
          limits.keeps_load_line(voyage, cargo + fuel_tons)
        } else {
          limits.keeps_depth(voyage, stage, cargo + fuel_tons)
        })
    }
    and (overload.cause is :load_line(_) or limits.keeps_load_line(voyage, tons + fuel_tons))
}

pub spec fn bears_the_leasts(voyage: Voyage, levels: [Tanks], stage: Stage) -> Bool {
  if parcels.leasts_aboard(voyage.calls, stage.calls_done()) is some(tons) {
    bears(voyage, levels, stage, tons)
  }
}

// Whether she keeps to the load line and the depth at this stage, with this much cargo aboard.
pub spec fn bears(voyage: Voyage, levels: [Tanks], stage: Stage, cargo: Int) -> Bool {
  tons = cargo + stage.fuel(levels)
  limits.keeps_load_line(voyage, tons) and limits.keeps_depth(voyage, stage, tons)
}

pub fn handle(voyage: Voyage, levels: [Tanks], load: Size) -> List<Handling> {
  ceilings = List.filled_by(voyage.calls.size + 1, done => ceiling(voyage, levels, load, done))
  aboard = fullest(voyage.calls.map(call => gain_at(call, load)), ceilings)
  List.filled_by(voyage.calls.size, at => shares.handling_between(aboard[at], aboard[at + 1]))
}

// The most that may be aboard once this many calls are done. She starts and ends empty, and
// otherwise has to leave one port and reach the next.
fn ceiling(voyage: Voyage, levels: [Tanks], load: Int, done: Int) -> Int {
  if done == 0 or done == voyage.calls.size { return 0 }
  min(
    load,
    min(
      room_at(voyage, levels, Stage { index: 2 * done - 1 }),
      room_at(voyage, levels, Stage { index: 2 * done }),
    ),
  )
}

fn room_at(voyage: Voyage, levels: [Tanks], stage: Stage) -> Int {
  min(limits.load_line_room(voyage, levels, stage), limits.depth_room(voyage, levels, stage))
}

// How much the cargo that's aboard may grow at one call. A discharge is a negative gain.
data Gain { low: Int, high: Int }

fn gain_at(call: Call, load: Int) -> Gain {
  least: Int = call.at_least else 0
  most: Int = call.at_most else load
  match call.work {
    :load => Gain { low: least, high: most }
    :discharge => Gain { low: -most, high: -least }
    :no_cargo => Gain { low: 0, high: 0 }
  }
}

// Lowers each ceiling to what she can have gained by then, and then to what lets her go on.
fn fullest(gains: [Gain], ceilings: [Int]) -> List<Int> {
  var aboard: List<Int> = ceilings
  for at, gain in gains { aboard[at + 1] = min(aboard[at + 1], aboard[at] + gain.high) }
  for at, gain in reverse gains { aboard[at] = min(aboard[at], aboard[at + 1] - gain.low) }

  aboard
}
