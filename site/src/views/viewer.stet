// The ship at one moment of her voyage, with her figures.
import ../frames { Frame }
import ../playback
import ../rules/limits { Cause }
import ../rules/offer { Outcome }
import ../rules/voyage { Voyage }
import ../story
import ../words
import ./loupe { Loupe }
import ./scene { Scene }
import ./timeline { Timeline }

pub view Viewer(voyage: Voyage, outcome: Outcome) {
  live limit: Cause? = if outcome is :offered(offer) and playback.tick == playback.limit_tick {
    offer.cause
  } else {
    none
  }

  <section class="viewer panel" class.playing={playback.is_playing} aria-label="The ship">
    <h2>{playback.frame.title}</h2>
    <Picture voyage={voyage} frame={playback.frame} limit={@limit}/>
    <Legend voyage={voyage} frame={playback.frame} limit={@limit}/>
    <Readings voyage={voyage} frame={playback.frame}/>
    if outcome is :offered(offer) {
      <p class="story">{story.leading_to(voyage, offer, playback.stage)}</p>
      <Timeline voyage={voyage} offer={offer}/>
    }
  </section>
}

view Picture(voyage: Voyage, frame: Frame, limit: Cause?) {
  // The water goes from a river's green to the sea's blue as it gets saltier.
  <div class="picture" style.--sea="hsl({160 + (frame.density - 1000) * 44 / 25} 52% 41%)">
    <Scene voyage={voyage} frame={frame} limit={limit}/>
    <Loupe vessel={voyage.vessel} draft_cm={frame.draft_cm}/>
  </div>
}

// The drawing's own figures, which are shown here when it's too small for them to be read.
view Legend(voyage: Voyage, frame: Frame, limit: Cause?) {
  <ul class="legend">
    for at, hold in voyage.holds() key at {
      <li class.limit={limit is some(:holds) and hold.is_open}>
        "Hold {at + 1} "
        <b class="tons">
          if hold.is_open { {words.tons(frame.stowed[at])} } else { "Closed" }
        </b>
      </li>
    }
    <li class="depth-limit" class.limit={limit is some(:depth(_))}>
      "Depth limit "
      <b>
        if frame.astern != 0 {
          "Open sea"
        } else {
          {words.meters(voyage.depth_at(frame.call).units)}
        }
      </b>
    </li>
  </ul>
}

view Readings(voyage: Voyage, frame: Frame) {
  live under_keel = voyage.depth_at(frame.call).units - frame.draft_cm

  <dl class="readings">
    <div><dt class="eyebrow">"Draft"</dt><dd>{words.meters(frame.draft_cm)}</dd></div>
    <div>
      <dt class="eyebrow">"Under keel"</dt>
      <dd>
        if frame.astern != 0 {
          "Open sea"
        } else if @under_keel < 0 {
          "Aground"
        } else {
          {words.meters(@under_keel)}
        }
      </dd>
    </div>
    <div><dt class="eyebrow">"Cargo"</dt><dd>{words.tons(frame.cargo)}</dd></div>
    <div><dt class="eyebrow">"Fuel"</dt><dd>{words.tons(frame.fuel)}</dd></div>
    <div>
      <dt class="eyebrow">"Water"</dt>
      <dd>{words.unbroken("{frame.density.with_commas()} kg/m³")}</dd>
    </div>
  </dl>
}
