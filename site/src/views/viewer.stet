// The ship at one moment of her voyage, with her figures.
import ../frames { Frame }
import ../rules/limits { Stage }
import ../rules/offer { Outcome }
import ../rules/voyage { Voyage }
import ../words
import ./scene { Scene }

pub view Viewer(voyage: Voyage, outcome: Outcome) {
  <section class="viewer panel" aria-label="The ship">
    match outcome {
      :offered(offer) => {
        stage = offer.limiting_stage()
        <Picture
          voyage={voyage}
          frame={frames.at_stage(voyage, stage, offer.conditions[stage.index])}
          limit={offer.cause}
        />
      }
      :refused(_) => <Picture voyage={voyage} frame={frames.waiting(voyage)} limit={none}/>
    }
  </section>
}

view Picture(voyage: Voyage, frame: Frame, limit: limits.Cause?) {
  // The water goes from a river's green to the sea's blue as it gets saltier.
  <div class="picture" style.--sea="hsl({160 + (frame.density - 1000) * 44 / 25} 52% 41%)">
    <Scene voyage={voyage} frame={frame} limit={limit}/>
    <h2>{frame.title}</h2>
  </div>
  <Readings voyage={voyage} frame={frame}/>
}

view Readings(voyage: Voyage, frame: Frame) {
  live under_keel = voyage.calls[frame.call].depth.units - frame.draft_cm

  <dl class="readings">
    <div><dt class="eyebrow">"Draft"</dt><dd>{words.meters(frame.draft_cm)}</dd></div>
    <div>
      <dt class="eyebrow">"Under keel"</dt>
      <dd>
        if frame.astern == 0 { {words.meters(@under_keel)} } else { "Open sea" }
      </dd>
    </div>
    <div><dt class="eyebrow">"Cargo"</dt><dd>{words.tons(frame.cargo)}</dd></div>
    <div><dt class="eyebrow">"Fuel"</dt><dd>{words.tons(frame.fuel)}</dd></div>
    <div><dt class="eyebrow">"Water"</dt><dd>"{frame.density.with_commas()} kg/m³"</dd></div>
  </dl>
}
