// What the side view shows at each tick of a voyage. At a stage it's exactly what the offer has,
// and between two stages it's blended for the eye.
import ./rules/limits { Stage }
import ./rules/offer { Condition, Offer }
import ./rules/voyage { Voyage }
import ./words

pub data Frame {
  title: Text,
  draft_cm: Int,
  cargo: Int,
  fuel: Int,
  stowed: List<Int>,
  density: Int,
  // The nearest call, and how far its port has fallen astern, as a percentage of the way out of
  // sight. That's negative while the port is still ahead.
  call: Int,
  astern: Int = 0,
}

pub fn at_stage(voyage: Voyage, stage: Stage, condition: Condition) -> Frame {
  Frame {
    title: words.stage_title(voyage, stage),
    draft_cm: condition.draft_cm,
    cargo: condition.cargo,
    fuel: condition.fuel,
    stowed: condition.stowed,
    density: voyage.calls[stage.call()].water.density,
    call: stage.call(),
  }
}

// A voyage that's refused never starts.
pub fn waiting(voyage: Voyage) -> Frame {
  start = Stage { index: 0 }
  empty = offer.weigh(voyage, start, 0, min(voyage.starting_fuel, voyage.vessel.tank_tons))
  Frame { ..at_stage(voyage, start, empty), title: "Waiting at {voyage.calls[0].port.title}" }
}
