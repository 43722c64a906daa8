import ../rules/offer { Outcome }
import ../rules/voyage { Voyage }
import ../words

pub view Verdict(voyage: Voyage, outcome: Outcome) {
  <section class="verdict" class.refused={outcome is :refused(_)} role="status">
    match outcome {
      :offered(offer) => {
        <div class="promise">
          <p class="eyebrow">"{voyage.vessel.title} can promise"</p>
          <p class="load">{words.tons(offer.load)}</p>
          <p class="goods">"of {voyage.cargo.label.lower_ascii()}"</p>
        </div>
        <div class="why">
          <p class="eyebrow">"Limited by"</p>
          <h2>{words.limit_title(voyage, offer.cause)}</h2>
          <p class="reason">{words.limit_reason(voyage, offer)}</p>
          <FuelBlame voyage={voyage} outcome={outcome}/>
        </div>
      }
      :refused(refusal) => {
        <div class="promise">
          <p class="eyebrow">"{voyage.vessel.title} can make"</p>
          <p class="load">"No offer"</p>
          <p class="goods">"for this voyage"</p>
        </div>
        <div class="why">
          <p class="eyebrow">"Why not"</p>
          <p class="reason">{words.refusal_reason(voyage, refusal)}</p>
          <FuelBlame voyage={voyage} outcome={outcome}/>
        </div>
      }
    }
  </section>
}

view FuelBlame(voyage: Voyage, outcome: Outcome) {
  if words.fuel_blame(voyage, outcome) is some(blame) { <p class="blame">{blame}</p> }
}

// On a narrow screen the verdict is out of sight while choices are made, so this repeats it there.
pub view Reminder(voyage: Voyage, outcome: Outcome) {
  <p class="reminder" aria-hidden="true">
    match outcome {
      :offered(offer) => {
        <b>{words.tons(offer.load)}</b> <span>{words.limit_title(voyage, offer.cause)}</span>
      }
      :refused(refusal) => {
        <b>"No offer"</b> <span>{words.refusal_reason(voyage, refusal)}</span>
      }
    }
  </p>
}
