// The voyage from end to end: her keel against each port's depth, and the controls that sail her.
import icons { Icon }
import ../frames
import ../playback
import ../rules/offer { Offer }
import ../rules/voyage { Voyage }
import ../ticks

pub view Timeline(voyage: Voyage, offer: Offer) {
  <div class="timeline">
    <Controls/>
    <div>
      <div class="track">
        <Profile voyage={voyage} offer={offer}/>
        <input
          type="range"
          aria-label="Moment of the voyage"
          aria-valuetext={playback.frame.title}
          min="0"
          max={playback.last_tick}
          value={playback.tick}
          on.input={playback.show(value)}
        />
        <div
          class="playhead"
          style.left="{F64(100 * playback.tick) / F64(playback.last_tick)}%"
        ></div>
      </div>
      <div class="ports" style.--steps="{ticks.steps(voyage)}">
        for at, call in voyage.calls {
          // A call is most worth seeing when she's deepest there.
          stage = offer.deepest_stage(at)
          <div>
            <button
              class="plain"
              aria-label="Show her at {call.port.title}"
              on.click={playback.show(ticks.of_stage(offer, stage))}
            >
              {call.port.title}
            </button>
          </div>
        }
      </div>
    </div>
  </div>
}

view Controls() {
  <div class="controls">
    <button
      class="primary"
      on.click={if playback.is_playing { playback.pause() } else { playback.play() }}
    >
      if playback.is_playing {
        <Icon name={icons.pause}/> "Pause"
      } else {
        <Icon name={icons.play}/> "Sail the voyage"
      }
    </button>
    <button class="icon small" aria-label="Step back" on.click={playback.step_back()}>
      <Icon name={icons.chevron_left}/>
    </button>
    <button class="small" on.click={playback.show_limit()}>"To limit"</button>
    <button class="icon small" aria-label="Step on" on.click={playback.step_on()}>
      <Icon name={icons.chevron_right}/>
    </button>
  </div>
}

// This is drawn in ticks across and centimeters down.
view Profile(voyage: Voyage, offer: Offer) {
  live width = ticks.last(voyage)
  live height = voyage.vessel.hull().load_line_cm * 3 / 2
  live keel = List
    .filled_by(@width / 25 + 1, at => "{at * 25},{frames.at_tick(voyage, offer, at * 25).draft_cm}")
    .join(" ")

  <svg viewBox="0 0 {@width} {@height}" preserveAspectRatio="none" aria-hidden="true">
    for at in 0..voyage.calls.size {
      left = ticks.of_arrival(at)
      <rect
        class="harbor {voyage.water_at(at).name}"
        x={left}
        width={ticks.per_step}
        height={@height}
      />
      <rect
        class="shoal"
        class.limit={offer.cause is :depth(stage) and stage.call() == at}
        x={left}
        y={voyage.depth_at(at).units}
        width={ticks.per_step}
        height={@height}
      />
    }
    <polygon class="hull" points="0,0 {@keel} {@width},0"/>
    if offer.cause is :load_line(stage) {
      left = ticks.of_arrival(stage.call())
      <path
        class="load-line limit"
        d="M{left} {voyage.vessel.hull().load_line_cm} h{ticks.per_step}"
      />
    }
    <polyline class="keel" points={@keel}/>
  </svg>
}
