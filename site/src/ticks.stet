// How a voyage is laid out along the timeline. Calls and legs take turns, each as one step, and a
// tick is one percent of a step.
import ./rules/limits { Stage }
import ./rules/offer { Offer }
import ./rules/voyage { Voyage }

pub const per_step = 100
pub const to_halfway = per_step / 2

// She's `percent` of the way through a call or a leg. At the last tick, `to` is past the end.
pub data Progress { from: Stage, to: Stage, percent: Int }

pub fn steps(voyage: Voyage) -> Int { 2 * voyage.calls.size - 1 }
pub fn last(voyage: Voyage) -> Int { steps(voyage) * per_step }
pub fn of_arrival(call: Int) -> Int { 2 * call * per_step }

// When a stage is shown. A call has two halves only if fuel and then cargo move. Otherwise the fuel
// takes the whole call, so she isn't seen with it all aboard until she leaves.
pub fn of_stage(offer: Offer, stage: Stage) -> Int {
  arrival = of_arrival(stage.call())
  if stage.is_arrival() { return arrival }
  is_in_the_middle = stage.is_halfway() and offer.has_fuel_then_cargo(stage.call())
  arrival + (if is_in_the_middle { to_halfway } else { per_step })
}

pub fn progress_at(tick: Int) -> Progress {
  done = tick / per_step
  Progress { from: stage_after(done), to: stage_after(done + 1), percent: tick % per_step }
}

// The arrival or departure that she's at, or else the one that she's coming to.
pub fn stage_ahead(tick: Int) -> Stage { stage_after(tick.ceil_div(per_step)) }

// These are the ticks of the nearest arrival or departure on each side, and may be off either end.
pub fn step_back(tick: Int) -> Int { (tick - 1).floor_div(per_step) * per_step }
pub fn step_on(tick: Int) -> Int { (tick / per_step + 1) * per_step }

fn stage_after(done: Int) -> Stage {
  if done % 2 == 0 { Stage.arriving(done / 2) } else { Stage.leaving(done / 2) }
}
