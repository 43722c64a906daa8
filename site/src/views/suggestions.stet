import ../desk
import ../rules/advice { Change, Suggestion }
import ../rules/offer { Outcome }
import ../rules/voyage { Voyage }
import ../words

pub view Suggestions() {
  live suggestions = advice.suggest(desk.plan)
  live load = desk.outcome.load()

  <section class="panel padded" tabindex="-1">
    <h2>
      if @load is none { "What would make it work" } else { "What would lift the load" }
    </h2>
    <p class="muted">
      if @suggestions.is_empty() {
        "None of the usual changes helps by itself. {what_else(desk.outcome)}"
      } else {
        "Each is one change, tried on the whole voyage."
      }
    </p>
    <ul class="suggestions">
      for suggestion in @suggestions key title(suggestion.change) {
        <li>
          <span>{title(suggestion.change)} <small>{price(desk.plan, suggestion)}</small></span>
          <b>
            if @load is some(load) {
              "+{words.tons(suggestion.load - load)}"
            } else {
              {words.tons(suggestion.load)}
            }
          </b>
          <button
            class="small"
            aria-label="Apply: {title(suggestion.change)}"
            on.click={desk.change(it => advice.apply(edit it, suggestion.change))}
          >
            "Apply"
          </button>
        </li>
      }
    </ul>
  </section>
}

fn what_else(outcome: Outcome) -> Str {
  match outcome {
    :offered(offer) if offer.cause is :term(_) =>
      "She carries all that the order or the ports allow."
    :refused(:least_over_most(_) | :overloaded(_) | :falls_short(_, _)) =>
      "Try other tons, or another route."
    else => "Try another route, cargo or reserve."
  }
}

fn title(change: Change) -> Text {
  match change {
    :refuel(port, :no_fuel) => "Take no fuel at {port.title}"
    :refuel(port, :just_enough) => "Take just enough fuel at {port.title}"
    :refuel(port, :fill_tanks) => "Fill the tanks at {port.title}"
    :stop_for_fuel(port, after) => "Stop for fuel at {port.title} after {after.title}"
    :start_with(tons) => "Start with {words.tons(tons)} of fuel"
    :slow_to(knots) => "Slow to {words.speed(knots)}"
    :open_holds(_) => "Use every hold"
    :deepen(port, depth) => "Find {words.meters(depth.units)} at {port.title}"
    :swap(earlier, later) => "Call at {later.title} before {earlier.title}"
    :use_vessel(vessel) => "Send {vessel.title} instead"
    :divide_by_tons => "Divide by tons"
  }
}

// What the operator gives up, or has to arrange, for a suggestion.
fn price(voyage: Voyage, suggestion: Suggestion) -> Text {
  if suggestion.change is :deepen(_, _) { return "Only if a tide or another berth really has it" }
  if suggestion.change == :divide_by_tons { return "Only if the ports agree to that split" }
  other = suggestion.voyage
  is_longer = other.miles() * voyage.knots.units > voyage.miles() * other.knots.units
  if not is_longer { return "No more time at sea" }

  extra = other.days_at_sea() - voyage.days_at_sea()
  days = if extra > 0.0 { "{extra}" } else { "Under 0.1" }
  "{words.unbroken("{days} more days")} at sea"
}
