// Chooses how a load is divided by tons: of the splits that fit, the one with the most cargo aboard
// at every point.
import ./fuel { Tanks }
import ./lightest
import ./limits { Cause, Stage }
import ./parcels
import ./paths { Gain, is_over_every_path, is_path, is_under, tons_bound }
import ./shares { Handling }
import ./voyage { Call, Voyage }

// A limit that has less room than the leasts of the parcels that are aboard there.
pub data Overload { cause: Cause, tons: Int, room: Int }

// This leaves out the stages that have every parcel aboard, where a limit bounds the load itself.
pub fn first_overload(voyage: Voyage, tanks: [Tanks]) -> Overload? {
  proved require fuel.is_within_the_tanks(voyage, tanks)
  claim never panics
  claim if result is some(overload) { is_first_overload(voyage, tanks, overload) }
  claim if result is none {
    every index in 0..voyage.stages() { bears_the_leasts(voyage, tanks, Stage { index }) }
  }

  for index in 0..voyage.stages() {
    invariant every earlier in 0..index {
      bears_the_leasts(voyage, tanks, Stage { index: earlier })
    }

    stage = Stage { index }
    if stage.is_repeat(voyage) { continue }
    tons = parcels.leasts_aboard(voyage.calls, stage.calls_done()) else continue
    under_line = limits.load_line_room(voyage, tanks, stage)
    if tons > under_line {
      return Overload { cause: :load_line(stage), tons, room: under_line }
    }

    in_port = limits.depth_room(voyage, tanks, stage)
    if tons > in_port {
      return Overload { cause: :depth(stage), tons, room: in_port }
    }
  }

  none
}

pub spec fn is_first_overload(voyage: Voyage, tanks: [Tanks], overload: Overload) -> Bool {
  stage = overload.cause.stage() else return false
  (tons, fuel_tons) = (overload.tons, stage.fuel(voyage, tanks))
  stage.call() < voyage.calls.size
    and not parcels.are_all_aboard(voyage.calls, stage.calls_done())
    and tons == parcels.least_of_some(voyage.calls, stage.calls_done())
    and tons > overload.room
    and (every index in 0..stage.index { bears_the_leasts(voyage, tanks, Stage { index }) })
    and every cargo: Int {
      (cargo <= overload.room)
        == (if overload.cause is :load_line(_) {
          limits.keeps_load_line(voyage, cargo + fuel_tons)
        } else {
          limits.keeps_depth(voyage, stage, cargo + fuel_tons)
        })
    }
    and (overload.cause is :load_line(_) or limits.keeps_load_line(voyage, tons + fuel_tons))
}

pub spec fn bears_the_leasts(voyage: Voyage, tanks: [Tanks], stage: Stage) -> Bool {
  (calls, done) = (voyage.calls, stage.calls_done())
  parcels.are_all_aboard(calls, done)
    or bears(voyage, tanks, stage, parcels.least_of_some(calls, done))
}

// Whether she keeps to the load line and the depth at this stage, with this much cargo aboard.
pub spec fn bears(voyage: Voyage, tanks: [Tanks], stage: Stage, cargo: Int) -> Bool {
  tons = cargo + stage.fuel(voyage, tanks)
  limits.keeps_load_line(voyage, tons) and limits.keeps_depth(voyage, stage, tons)
}

// Whether this split moves the load within each call's tons, and she bears it at every stage.
pub spec fn fits(voyage: Voyage, tanks: [Tanks], load: Int, handled: [Handling]) -> Bool {
  lightest.is_split(voyage.calls, load, handled) and every index in 0..voyage.stages() {
    bears(voyage, tanks, Stage { index }, Stage { index }.cargo(handled))
  }
}

pub spec fn is_the_fullest(voyage: Voyage, tanks: [Tanks], load: Int, handled: [Handling]) -> Bool {
  every other: List<Handling> {
    not fits(voyage, tanks, load, other)
      or every at in 0..voyage.calls.size { other[at].departure <= handled[at].departure }
  }
}

pub spec fn bears_the_lightest(voyage: Voyage, tanks: [Tanks], load: Int, stage: Stage) -> Bool {
  bears(voyage, tanks, stage, lightest.cargo(voyage.calls, load, stage.calls_done()))
}

pub fn handle(voyage: Voyage, tanks: [Tanks], load: Size) -> List<Handling> {
  proved require fuel.is_within_the_tanks(voyage, tanks) and load <= tons_bound
  proved require lightest.can_divide(voyage.calls, load)
  proved require every index in 0..voyage.stages() {
    bears_the_lightest(voyage, tanks, load, Stage { index })
  }

  claim never panics
  claim fits(voyage, tanks, load, result) and shares.stays_within(load, result)
  claim is_the_fullest(voyage, tanks, load, result)

  gains = voyage.calls.map(gain_at)
  ceilings = List.filled_by(voyage.calls.size + 1, done => ceiling(voyage, tanks, load, done))
  aboard = paths.fullest(gains, ceilings)
  prove is_solved(voyage, tanks, load, gains, ceilings, aboard)
  proof is_over_the_lightest(voyage, tanks, load, gains, ceilings, aboard)
  handled = handle_each(voyage.calls, load, aboard)
  prove every index in 0..voyage.stages() {
    bears(voyage, tanks, Stage { index }, Stage { index }.cargo(handled))
  } by {
    is_borne(voyage, tanks, load, ceilings, aboard, Stage { index })
  }

  prove every other: List<Handling> { is_no_fuller(voyage, tanks, load, other, aboard) } by {
    is_over_any_split(voyage, tanks, load, gains, ceilings, aboard, other)
  }

  handled
}

spec fn are_ceilings(voyage: Voyage, tanks: [Tanks], load: Int, ceilings: [Int]) -> Bool {
  tanks.size == voyage.calls.size
    and ceilings.size == voyage.calls.size + 1
    and every done, tons in ceilings { is_ceiling(voyage, tanks, load, done, tons) }
}

spec fn is_solved(
  voyage: Voyage,
  tanks: [Tanks],
  load: Int,
  gains: [Gain],
  ceilings: [Int],
  aboard: [Int],
) -> Bool {
  load <= tons_bound
    and are_ceilings(voyage, tanks, load, ceilings)
    and gains.size == voyage.calls.size
    and (every at, gain in gains { is_gain(voyage.calls[at], gain) })
    and is_path(gains, ceilings, aboard)
    and is_over_every_path(gains, ceilings, aboard)
}

// The lightest cargoes are a path, so the fullest are at least those. That's why they start and end
// empty, and reach the whole load.
proof fn is_over_the_lightest(
  voyage: Voyage,
  tanks: [Tanks],
  load: Size,
  gains: [Gain],
  ceilings: [Int],
  aboard: [Int],
) {
  require is_solved(voyage, tanks, load, gains, ceilings, aboard)
    and lightest.can_divide(voyage.calls, load)
  require every index in 0..voyage.stages() {
    bears_the_lightest(voyage, tanks, load, Stage { index })
  }

  claim carries(voyage.calls, load, aboard)

  calls = voyage.calls
  spec floor = range_list(0, calls.size + 1).map(done => lightest.cargo(calls, load, done))
  prove every done in 0..=calls.size { 0 <= floor[done] <= ceilings[done] <= load } by {
    lightest.is_within_the_load(calls, load, done)
    prove floor[done] == lightest.cargo(calls, load, done)
    if 0 < done < calls.size {
      prove bears_the_lightest(voyage, tanks, load, Stage.leaving(done - 1))
      prove bears_the_lightest(voyage, tanks, load, Stage.arriving(done))
      prove bears_the_lightest(voyage, tanks, load, Stage.halfway(done))
      prove is_ceiling(voyage, tanks, load, done, ceilings[done])
    }
  }

  prove every at in 0..calls.size {
    gains[at].low <= floor[at + 1] - floor[at] <= gains[at].high
  } by {
    lightest.keeps_to_the_call(calls, load, at)
    prove 0 <= floor[at] <= load and 0 <= floor[at + 1] <= load
    prove lightest.can_move(calls[at], floor[at], floor[at + 1])
  }

  prove is_path(gains, ceilings, floor)
  prove is_under(floor, aboard)
}

proof fn is_borne(
  voyage: Voyage,
  tanks: [Tanks],
  load: Size,
  ceilings: [Int],
  aboard: [Int],
  stage: Stage,
) {
  require are_ceilings(voyage, tanks, load, ceilings) and is_under(aboard, ceilings)
  require stage.call() < voyage.calls.size
    and lightest.can_divide(voyage.calls, load)
    and bears_the_lightest(voyage, tanks, load, stage)
  claim bears(voyage, tanks, stage, aboard[stage.calls_done()])

  // The ceilings at the two ends are 0 whatever the room, but she's empty there at her lightest
  // too.
  lightest.is_within_the_load(voyage.calls, load, stage.calls_done())
}

spec fn is_no_fuller(
  voyage: Voyage,
  tanks: [Tanks],
  load: Int,
  other: [Handling],
  aboard: [Int],
) -> Bool {
  not fits(voyage, tanks, load, other)
    or every at in 0..voyage.calls.size { other[at].departure <= aboard[at + 1] }
}

// Any split that fits is a path too.
proof fn is_over_any_split(
  voyage: Voyage,
  tanks: [Tanks],
  load: Size,
  gains: [Gain],
  ceilings: [Int],
  aboard: [Int],
  other: [Handling],
) {
  require is_solved(voyage, tanks, load, gains, ceilings, aboard)
    and shares.is_in_order(voyage.calls)
  claim is_no_fuller(voyage, tanks, load, other, aboard)

  if not fits(voyage, tanks, load, other) { return }
  calls = voyage.calls
  spec cargoes = range_list(0, calls.size + 1).map(done => lightest.aboard_after(other, done))
  prove every done in 0..=calls.size { 0 <= cargoes[done] <= ceilings[done] <= load } by {
    lightest.no_split_is_lighter(calls, load, other, done)
    prove cargoes[done] == lightest.aboard_after(other, done)
    if 0 < done < calls.size {
      prove bears(voyage, tanks, Stage.leaving(done - 1), Stage.leaving(done - 1).cargo(other))
      prove bears(voyage, tanks, Stage.arriving(done), Stage.arriving(done).cargo(other))
      prove bears(voyage, tanks, Stage.halfway(done), Stage.halfway(done).cargo(other))
      prove is_ceiling(voyage, tanks, load, done, ceilings[done])
    }
  }

  // Each call moves what its tons allow.
  prove every at in 0..calls.size {
    gains[at].low <= cargoes[at + 1] - cargoes[at] <= gains[at].high
  } by {
    prove 0 <= cargoes[at] <= load and 0 <= cargoes[at + 1] <= load
  }

  // That makes them a path, and the fullest is over every path.
  prove is_path(gains, ceilings, cargoes)
  prove is_under(cargoes, aboard)
}

// Whether these cargoes, one for each number of calls that are done, rise to the load and fall to
// nothing, within the calls' tons.
spec fn carries(calls: [Call], load: Int, aboard: [Int]) -> Bool {
  aboard.size == calls.size + 1
    and aboard[0] == 0
    and aboard[calls.size] == 0
    and (every done, cargo in aboard {
      0 <= cargo <= load and (cargo == load or not parcels.are_all_aboard(calls, done))
    })
    and every at, call in calls { lightest.can_move(call, aboard[at], aboard[at + 1]) }
}

fn handle_each(calls: [Call], load: Size, aboard: [Int]) -> List<Handling> {
  proved require shares.is_in_order(calls) and carries(calls, load, aboard)
  claim never panics
  claim lightest.is_split(calls, load, result)
  claim every at, handling in result {
    handling.arrival == aboard[at] and handling.departure == aboard[at + 1]
  }

  var handled = List<Handling>()
  for at in 0..calls.size {
    invariant handled.sum(it => it.loaded) - handled.sum(it => it.discharged) == aboard[at]
    invariant handled.sum(it => it.loaded)
      == (if shares.has_work(calls[at..], :load) { aboard[at] } else { load })
    invariant every done, handling in handled {
      handling.arrival == aboard[done]
        and handling.departure == aboard[done + 1]
        and shares.does_its_work(calls[done].work, handling)
    }

    proof shares.loads_come_first(calls, at)
    proof shares.loads_come_first(calls, at + 1)
    proof lightest.pass_one(calls, at, :load)
    proof lightest.pass_one(calls, at, :discharge)
    handled.push(shares.handling_between(aboard[at], aboard[at + 1]))
  }

  handled
}

spec fn is_ceiling(voyage: Voyage, tanks: [Tanks], load: Int, done: Int, tons: Int) -> Bool {
  if done <= 0 or done >= voyage.calls.size { return tons == 0 }
  every cargo: Int {
    (cargo <= tons)
      == (cargo <= load
        and bears(voyage, tanks, Stage.leaving(done - 1), cargo)
        and bears(voyage, tanks, Stage.arriving(done), cargo)
        and bears(voyage, tanks, Stage.halfway(done), cargo))
  }
}

// The most that may be aboard once this many calls are done. She starts and ends empty, and
// otherwise has to leave one port and lie in the next until halfway. She's no lighter then than
// as she arrives.
fn ceiling(voyage: Voyage, tanks: [Tanks], load: Size, done: Int) -> Int {
  proved require fuel.is_within_the_tanks(voyage, tanks) and 0 <= done <= voyage.calls.size
  claim never panics
  claim is_ceiling(voyage, tanks, load, done, result) and -tons_bound <= result <= load

  if done == 0 or done == voyage.calls.size { return 0 }
  min(
    load,
    min(
      room_at(voyage, tanks, Stage.leaving(done - 1)),
      room_at(voyage, tanks, Stage.halfway(done)),
    ),
  )
}

fn room_at(voyage: Voyage, tanks: [Tanks], stage: Stage) -> Int {
  min(limits.load_line_room(voyage, tanks, stage), limits.depth_room(voyage, tanks, stage))
}

spec fn is_gain(call: Call, gain: Gain) -> Bool {
  every tons: Int {
    tons < -tons_bound
      or tons > tons_bound
      or (gain.low <= tons <= gain.high) == lightest.can_move(call, 0, tons)
  }
}

fn gain_at(call: Call) -> Gain {
  claim is_gain(call, result)

  least: Int = call.at_least else 0
  most: Int = call.at_most else tons_bound
  match call.work {
    :load => Gain { low: least, high: most }
    :discharge => Gain { low: -most, high: -least }
    :no_cargo => Gain { low: 0, high: 0 }
  }
}
