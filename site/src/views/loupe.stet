// A close-up of the draft marks, where the few centimeters that fuel and salt make can be seen.
// It's drawn in centimeters, with the water's surface at y = 0.
import ../rules/vessels { Vessel }
import ../rules/voyage { Tenths }
import ./ship

pub view Loupe(vessel: Vessel, draft_cm: Int) {
  live load_line = vessel.hull().load_line_cm

  <svg class="loupe" viewBox="-45 -45 90 90" aria-hidden="true">
    <g style.transform="translateY({draft_cm}px)">
      <rect x="-45" y="-1600" width="90" height="1600" fill={ship.shape_of(vessel).paint}/>
      <rect class="bottom" x="-50" y={-@load_line} width="100" height={@load_line}/>
    </g>
    <rect class="water" x="-50" width="100" height="50"/>
    <g class="marks" style.transform="translateY({draft_cm}px)">
      <path class="ticks" stroke-width="4" stroke-dasharray="0.4 1.6" d="M14 0.2 V-1600"/>
      <path class="ticks" stroke-width="11" stroke-dasharray="1 9" d="M10.5 0.5 V-1600"/>
      for tenths in 20..156 by 2 {
        <text x="1" y={-10 * tenths + 4}>"{Tenths.units(tenths)}"</text>
      }
    </g>
    <path fill="#ffd43b" d="M19 0 l9 -4.5 v9 z"/>
  </svg>
}
