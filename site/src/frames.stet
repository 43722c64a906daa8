// What the side view shows at each tick of a voyage. At a stage it's exactly what the offer has,
// and between two stages it's blended for the eye.
import ./rules/holds
import ./rules/limits { Stage }
import ./rules/offer { Condition, Offer }
import ./rules/promises
import ./rules/voyage { Voyage, Work }
import ./rules/water { Water }
import ./ticks { Progress, to_halfway }
import ./words

pub data Frame {
  title: Text,
  draft_cm: Int,
  cargo: Int,
  fuel: Int,
  stowed: List<Int>,
  density: Int,
  // The nearest call, and how far its port has fallen astern, as a percentage of the way out of
  // sight. That's negative while the port is still ahead.
  call: Int,
  astern: Int = 0,
}

pub fn at_stage(voyage: Voyage, stage: Stage, condition: Condition) -> Frame {
  Frame {
    title: words.stage_title(voyage, stage),
    draft_cm: condition.draft_cm,
    cargo: condition.cargo,
    fuel: condition.fuel,
    stowed: condition.stowed,
    density: voyage.water_at(stage.call()).density,
    call: stage.call(),
  }
}

// A voyage that's refused never starts.
pub fn waiting(voyage: Voyage) -> Frame {
  start = Stage.arriving(0)
  empty = offer.weigh(voyage, start, 0, min(voyage.starting_fuel, voyage.vessel.tank_tons))
  Frame { ..at_stage(voyage, start, empty), title: "Waiting at {voyage.calls[0].port.title}" }
}

pub fn at_tick(voyage: Voyage, made: Offer, tick: Size) -> Frame {
  claim if promises.fits_everywhere(voyage, made) {
    holds.is_stowed(voyage.holds(), voyage.stowage(), result.cargo, result.stowed)
  }

  Progress { from: stage, to: next, percent } = ticks.progress_at(tick)
  from = at_stage(voyage, stage, made.at(stage))
  if percent == 0 { return from }

  to = at_stage(voyage, next, made.at(next))
  if not stage.is_arrival() { return at_sea(voyage, from, to, percent) }

  is_idle = voyage.division == :by_tons and to.cargo == from.cargo
  work = if is_idle { Work.no_cargo } else { voyage.calls[from.call].work }
  if not made.has_fuel_then_cargo(from.call) { return in_port(voyage, work, from, to, percent) }

  // The fuel has the first half of the call, and the cargo has the second.
  halfway = Stage.halfway(from.call)
  refueled = at_stage(voyage, halfway, made.at(halfway))
  if percent < to_halfway {
    in_port(voyage, :no_cargo, from, refueled, 2 * percent)
  } else {
    in_port(voyage, work, refueled, to, 2 * (percent - to_halfway))
  }
}

fn in_port(voyage: Voyage, work: Work, from: Frame, to: Frame, percent: Int) -> Frame {
  doing = match work {
    :load => "Loading"
    :discharge => "Discharging"
    :no_cargo => if to.fuel > from.fuel { "Refueling" } else { "Calling" }
  }

  cargo = blend(from.cargo, to.cargo, percent)
  Frame {
    ..from,
    title: "{doing} at {voyage.calls[from.call].port.title}",
    draft_cm: blend(from.draft_cm, to.draft_cm, percent),
    cargo,
    fuel: blend(from.fuel, to.fuel, percent),
    stowed: holds.stow(voyage.holds(), voyage.stowage(), cargo),
  }
}

// She spends the first quarter of a leg leaving one port's water for the sea's, and the last
// quarter entering the next port's.
fn at_sea(voyage: Voyage, from: Frame, to: Frame, percent: Int) -> Frame {
  nearest = if percent < 50 { from } else { to }
  offshore = min(100, 4 * min(percent, 100 - percent))
  fuel = blend(from.fuel, to.fuel, percent)
  Frame {
    ..nearest,
    title: "At sea, bound for {voyage.calls[to.call].port.title}",
    draft_cm: blend(nearest.draft_cm, voyage.vessel.draft_cm(from.cargo + fuel, :salt), offshore),
    fuel,
    density: blend(nearest.density, Water.salt.density, offshore),
    astern: if percent < 50 { offshore } else { -offshore },
  }
}

pub fn blend(from: Int, to: Int, percent: Int) -> Int { from + (to - from) * percent / 100 }
