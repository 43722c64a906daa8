// The side view. The water's surface stays put, and the ship and the bottom move against it.
import ../frames { Frame }
import ../rules/limits { Cause }
import ../rules/voyage { Voyage }
import ../words
import ./ship { Ship }
import ./shore { Shore }

const surface = 246
const lowest_bed = 200.0

// `limit` is what sets the load, if this frame is where it does so.
pub view Scene(voyage: Voyage, frame: Frame, limit: Cause?) {
  live shape = ship.shape_of(voyage.vessel)
  live keel = F64(frame.draft_cm) * @shape.pixels_per_cm

  <svg
    class="scene"
    viewBox="0 {-surface} 1000 420"
    role="img"
    aria-label="{voyage.vessel.title} from the side"
  >
    <Paints/>
    <rect y={-surface} width="1000" height={surface} fill="url(#sky)"/>
    <path class="clouds" d="M30 -190 h90 M60 -202 h44 M700 -168 h110 M726 -180 h52"/>
    <g transform="translate({-12 * frame.astern} 0)"><Shore call={voyage.calls[frame.call]}/></g>
    <rect class="sea" width="1000" height="180"/>
    <rect width="1000" height="180" fill="url(#deep)"/>
    <g class="ship" style.transform="translate({440.0 - @shape.length / 2.0}px, {@keel}px)">
      <Ship key={voyage.vessel} voyage={voyage} frame={frame} limit={limit}/>
    </g>
    <rect class="sea wash" width="1000" height="180"/>
    <Bed voyage={voyage} frame={frame} is_limit={limit is some(:depth(_))}/>
    <path class="waterline" d="M0 0 H1000"/>
    <path class="ripples" d="M0 6 H1150 M-70 13 H1150"/>
  </svg>
}

// The port's depth limit, with the clearance as a band above it. It drops away as she puts to sea.
view Bed(voyage: Voyage, frame: Frame, is_limit: Bool) {
  live scale = ship.shape_of(voyage.vessel).pixels_per_cm
  live depth = voyage.depth_at(frame.call)
  live level = F64(@depth.units) * @scale + lowest_bed * F64(frame.astern.abs()) / 100.0
  live clearance = F64(voyage.clearance.units) * @scale

  <g class="bed" class.limit={is_limit} style.transform="translateY({@level}px)">
    <rect class="clearance" y={-@clearance} width="1000" height={@clearance}/>
    <rect class="sand" width="1000" height="180"/>
    <rect width="1000" height="180" fill="url(#grain)"/>
    <text x="986" y={-@clearance - 8.0}>"Depth limit {words.meters(@depth.units)}"</text>
  </g>
}

view Paints() {
  <defs>
    <linearGradient id="sky" x2="0" y2="1">
      <stop class="zenith"/><stop class="horizon" offset="1"/>
    </linearGradient>
    <linearGradient id="deep" x2="0" y2="1">
      <stop stop-color="#04202e" stop-opacity="0"/>
      <stop offset="1" stop-color="#04202e" stop-opacity="0.6"/>
    </linearGradient>
    <pattern id="grain" width="13" height="11" patternUnits="userSpaceOnUse">
      <path
        d="M2 2 l2 1 M9 4 l2 -1 M5 8 h2"
        stroke="#0000001f"
        stroke-width="1.6"
        stroke-linecap="round"
      />
    </pattern>
  </defs>
}
