// How figures, limits and refusals are put to the operator.
import ./rules/blame { Blame, Choice }
import ./rules/cargoes { Hundredths }
import ./rules/fuel
import ./rules/limits { Cause, Limit, Stage }
import ./rules/offer { Condition, Offer, Outcome, Refusal }
import ./rules/parcels
import ./rules/split { Overload }
import ./rules/terms { Need }
import ./rules/voyage { Call, Knots, Voyage }

// This keeps a figure and its unit on one line, by using no-break spaces.
pub fn unbroken(measure: Str) -> Text { measure.replace(" ", "\u{a0}") }

pub fn tons(amount: Int) -> Text { unbroken("{amount.with_commas()} t") }
pub fn meters(centimeters: Int) -> Text { unbroken("{Hundredths.units(centimeters)} m") }
pub fn cubic_meters(volume: Int) -> Text { unbroken("{volume.with_commas()} m³") }
pub fn speed(knots: Knots) -> Text { unbroken("{knots} knots") }

// The loads that meet the order, if there is one.
pub fn order_range(voyage: Voyage) -> Text? {
  (least, most) = (terms.least(voyage, :order), try terms.most(voyage, :order))
  if least == most { return unbroken("exactly {tons(most)}") }
  unbroken("{least.with_commas()} to {tons(most)}")
}

pub fn stage_title(voyage: Voyage, stage: Stage) -> Text {
  port = voyage.calls[stage.call()].port.title
  if stage.is_arrival() { return "Arriving at {port}" }
  if stage.is_halfway() { "Refueling first at {port}" } else { "Leaving {port}" }
}

pub fn limit_title(voyage: Voyage, cause: Cause) -> Text {
  match cause {
    :term(:order) => "The order"
    :term(:loading_ports) => "What the loading ports have"
    :term(:discharging_ports) => "What the discharging ports take"
    :holds => holds_title(voyage)
    :load_line(_) => "The load line"
    :depth(stage) => "Depth at {voyage.calls[stage.call()].port.title}"
  }
}

fn holds_title(voyage: Voyage) -> Text {
  open = voyage.holds().filter(hold => hold.is_open)
  strained = open.count(hold => hold.tons_to_fill(voyage.stowage()) > hold.floor_tons)
  if strained == 0 { return "Hold volume" }
  if strained == open.size { "Hold strength" } else { "Hold volume and strength" }
}

// Why one more ton can't be promised.
pub fn limit_reason(voyage: Voyage, offer: Offer) -> Text {
  stage = stage_to_name(voyage, offer.limiting_stage())
  reason: Text = match offer.cause {
    :term(:order) => "The order is for {order_range(voyage) else panic("it limits the load")}."
    :term(:loading_ports) => their_mosts(voyage.calls.filter(call => call.work == :load))
    :term(:discharging_ports) => their_mosts(voyage.calls.filter(call => call.work == :discharge))
    :holds => holds_reason(voyage)
    :load_line(_) => load_line_reason(voyage, stage, offer.at(stage))
    :depth(_) => depth_reason(voyage, stage, offer.at(stage))
  }

  reason + mosts_ashore(voyage, offer.cause)
}

// Early fuel costs no cargo at a loading call, since she has to leave with all that she has at
// halfway. So a limit that's met then is put as she leaves.
fn stage_to_name(voyage: Voyage, met: Stage) -> Stage {
  is_loading = voyage.calls[met.call()].work == :load
  if met.is_halfway() and is_loading { Stage.leaving(met.call()) } else { met }
}

// Names the ports whose mosts help a depth or the load line to set the load, if there are any.
fn mosts_ashore(voyage: Voyage, cause: Cause) -> Text {
  if voyage.division == :by_shares { return "" }
  ashore = parcels.ashore(voyage.calls, cause.stage()?.calls_done() else return "")
  first = ashore.first() else return ""
  " {if first.work == :load { "After" } else { "Before" }} that, {their_mosts(ashore)}"
}

fn their_mosts(calls: [Call]) -> Text {
  said = calls.map(call => {
    most = call.at_most else panic("ports only limit the load if each has a most")
    "{call.port.title} {if call.work == :load { "has" } else { "takes" }} at most {tons(most)}"
  })

  "{listed(said)}."
}

fn listed(items: [Text]) -> Text {
  last = items[items.size - 1]
  if items.size == 1 { last } else { "{items[..items.size - 1].join(", ")} and {last}" }
}

fn load_line_reason(voyage: Voyage, stage: Stage, condition: Condition) -> Text {
  "{stage_title(voyage, stage)}, {tons(condition.cargo)} of cargo and {tons(condition.fuel)} "
    + "of fuel make up all the {tons(voyage.vessel.deadweight())} that she may carry."
}

fn depth_reason(voyage: Voyage, stage: Stage, condition: Condition) -> Text {
  (depth, water) = (voyage.depth_at(stage.call()), voyage.water_at(stage.call()))
  "{stage_title(voyage, stage)} with {tons(condition.cargo)} of cargo, she draws "
    + "{meters(condition.draft_cm)} in {water.name} water. The port has {meters(depth.units)}, "
    + "and {meters(voyage.clearance.units)} must stay under her keel."
}

fn holds_reason(voyage: Voyage) -> Text {
  var full = List<Int>(), strained = List<Int>(), closed = List<Int>()
  for at, hold in voyage.holds() {
    if not hold.is_open {
      closed.push(at + 1)
    } else if hold.tons_to_fill(voyage.stowage()) > hold.floor_tons {
      strained.push(at + 1)
    } else {
      full.push(at + 1)
    }
  }

  "A ton takes up {unbroken("{voyage.stowage()} m³")}."
    + holds_are(full, "full to the hatch")
    + holds_are(strained, "at the floor’s weight limit")
    + holds_are(closed, "closed")
}

// A sentence such as " Holds 1, 2 and 5 are closed.", or nothing if there are no such holds.
fn holds_are(numbers: [Int], state: Str) -> Text {
  match numbers {
    [] => ""
    [only] => " Hold {only} is {state}."
    else => " Holds {listed(numbers.map(number => "{number}"))} are {state}."
  }
}

// Names the choices that put spare fuel aboard just where weight limits the load, if there are any.
pub fn fuel_blame(voyage: Voyage, outcome: Outcome) -> Text? {
  blamed = blame.of(voyage, outcome)
  if blamed.is_empty() { return none }

  // A fill that took nothing isn't harmless, since it would put back what the others gave up.
  var said = share_out(voyage, blamed.filter(it => it.tons > 0))
  for it in blamed {
    if it.tons == 0 {
      said.add(" {choice_title(voyage, it.choice)} would do so too.")
    }
  }

  said
}

fn share_out(voyage: Voyage, blamed: [Blame]) -> Text {
  excess = "{tons(blamed.sum(it => it.tons))} more fuel aboard than she needs at that point."
  if blamed is [only] { return "{choice_title(voyage, only.choice)} puts {excess}" }

  parts = blamed.map(it => "{choice_title(voyage, it.choice)} accounts for {tons(it.tons)}.")
  "She has {excess} {parts.join(" ")}"
}

fn choice_title(voyage: Voyage, choice: Choice) -> Text {
  match choice {
    :starting_fuel => "Starting with {tons(voyage.starting_fuel)}"
    :fill_at(call) => "Filling the tanks at {voyage.calls[call].port.title}"
  }
}

pub fn refusal_reason(voyage: Voyage, refusal: Refusal) -> Text {
  reserve = tons(voyage.reserve)
  match refusal {
    :nothing_loaded => "No port loads cargo. Set one of the calls to Load."
    :nothing_discharged => "No port takes the cargo off. Set one of the calls to Discharge."
    :early_discharge(call) => "{voyage.calls[call].port.title} discharges before the loading is over. Put the loading ports first."
    :tanks_overfull => "She starts with {tons(voyage.starting_fuel)} of fuel, but her tanks hold {tons(voyage.vessel.tank_tons)}."
    :below_reserve(0, left) =>
      "She starts with {tons(left)} of fuel, which is under the {reserve} reserve."
    :below_reserve(call, left) => "She is {tons(voyage.reserve - left)} of fuel short of reaching "
      + "{voyage.calls[call].port.title} with the {reserve} reserve."
    :no_room(:term(_)) => panic("a term allows at least a ton")
    :no_room(:holds) => "Every hold is closed."
    :no_room(:load_line(_)) => "Her fuel alone takes her to her load line."
    :no_room(:depth(stage)) => shallow_reason(voyage, stage)
    :least_over_most(call) => contrary_reason(voyage.calls[call])
    :overloaded(overload) => overload_reason(voyage, overload)
    :falls_short(need, limit) => shortfall_reason(voyage, need, limit)
  }
}

fn contrary_reason(call: Call) -> Text {
  (some(least), some(most)) = (call.at_least, call.at_most) else panic("it has both")
  "{call.port.title}’s least, {tons(least)}, is over its most, {tons(most)}."
}

fn overload_reason(voyage: Voyage, overload: Overload) -> Text {
  stage = overload.cause.stage() else panic("only a depth or the load line is overloaded")
  limit = if overload.cause is :depth(_) { "the depth there" } else { "the load line" }
  "{stage_title(voyage, stage)}, {tons(overload.tons)} must be aboard, and {limit} has room for {tons(overload.room)}."
}

fn shortfall_reason(voyage: Voyage, need: Need, limit: Limit) -> Text {
  needs = match need.term {
    :order => "The order needs"
    :loading_ports => "The loading ports need"
    :discharging_ports => "The discharging ports need"
  }

  allows = match limit.cause {
    :term(:order) => "the order allows"
    :term(:loading_ports) => "the loading ports have"
    :term(:discharging_ports) => "the discharging ports take"
    :holds => "{holds_title(voyage).lower_ascii()} would allow"
    :load_line(_) => "the load line allows"
    :depth(stage) => "the depth at {voyage.calls[stage.call()].port.title} allows"
  }

  "{needs} {tons(need.tons)}, and {allows} {tons(limit.tons)}, "
    + "which is {tons(need.tons - limit.tons)} short."
    + mosts_ashore(voyage, limit.cause)
}

// This gives her fuel, since the port may be deep enough for her with less.
fn shallow_reason(voyage: Voyage, stage: Stage) -> Text {
  port = voyage.calls[stage.call()].port
  empty = offer.weigh(voyage, stage, 0, stage.fuel(voyage, fuel.plan(voyage)))
  allowed = voyage.figures.depth(port) - voyage.clearance
  "{port.title} allows a draft of {meters(allowed.units)}. With "
    + "{tons(empty.fuel)} of fuel and no cargo, she already draws {meters(empty.draft_cm)}."
}
