// The ship, cut away to show her holds and her fuel. Her keel is at y = 0 and her stern at x = 0.
import ../frames { Frame }
import ../rules/limits { Cause }
import ../rules/vessels { Vessel }
import ../rules/voyage { Voyage }
import ../words

// Heights are drawn about three times too large for the length, so that a change of draft shows.
pub data Shape { length: F64, pixels_per_cm: F64, paint: Literal }

pub table shape_of(vessel: Vessel) -> Shape {
  :little_tern  => Shape { length: 560.0, pixels_per_cm: 0.13, paint: "#1f6f63" }
  :marigold     => Shape { length: 680.0, pixels_per_cm: 0.11, paint: "#1b3a57" }
  :prairie_star => Shape { length: 730.0, pixels_per_cm: 0.095, paint: "#2b2f36" }
  :long_harvest => Shape { length: 780.0, pixels_per_cm: 0.09, paint: "#28488a" }
}

const engine_room = 118.0
const forepeak = 58.0
const double_bottom = 12.0

pub view Ship(voyage: Voyage, frame: Frame, limit: Cause?) {
  live shape = shape_of(voyage.vessel)
  live load_line = F64(voyage.vessel.hull().load_line_cm) * @shape.pixels_per_cm
  live deck = @load_line * 1.38

  <g transform="translate(0 {-@deck})"><Deckhouse length={@shape.length} paint={@shape.paint}/></g>
  <Hull shape={@shape} deck={@deck} load_line={@load_line}/>
  <text class="name" x="12" y={18.0 - @deck}>{voyage.vessel.title.upper_ascii()}</text>
  <FuelTank voyage={voyage} fuel={frame.fuel} height={@load_line - double_bottom - 6.0}/>
  <Holds
    voyage={voyage}
    stowed={frame.stowed}
    length={@shape.length - engine_room - forepeak}
    deck={@deck}
    is_limit={limit is some(:holds)}
  />
  if limit is some(:load_line(_)) {
    <path class="load-line" d="M0 {-@load_line} H{@shape.length - 16.0}"/>
  }
}

view Hull(shape: Shape, deck: F64, load_line: F64) {
  live bow = shape.length

  <path class="bottom" d="M8 -52 h20 v48 h-16 z"/>
  <path
    fill="#d6a741"
    d="M36 -24 q-8 -20 0 -20 q8 0 0 20 q-8 20 0 20 q8 0 0 -20 m-3 -2 h20 v4 h-20"
  />
  <path
    class="bottom"
    d="M0 {-load_line} L4 -62 Q8 -52 34 -50 Q50 -46 46 -24 Q44 0 80 0 H{@bow - 26.0} q32 0 32 -19 q0 -15 -20 -20 Q{@bow - 22.0} -44 {@bow - 16.0} {-load_line} Z"
  />
  <path
    fill={shape.paint}
    d="M-3 {-deck} H{@bow - 56.0} l10 -13 h54 L{@bow - 16.0} {-load_line} H0 Z"
  />
  <path class="marking" d="M0 {-load_line} H{@bow - 16.0}"/>
  <circle class="marking" cx={@bow - 38.0} cy={-load_line} r="7"/>
}

// Everything that stands on the deck, which is at y = 0 here.
view Deckhouse(length: F64, paint: Literal) {
  <path fill={paint} d="M14 0 l3 -58 h22 v58 z"/>
  <path fill="#f0b429" d="M16 -40 l0.6 -10 h22.4 v10 z"/>
  <path class="rigging" d="M78 -62 v-18 m-9 7 h18 M{length - 22.0} -13 v-30 m-5 8 h10"/>
  <path class="house" d="M8 0 v-14 h38 v-36 h-3 v-13 h64 l-4 13 h-3 v50 z"/>
  <path class="windows" stroke-dasharray="7 2" d="M49 -56.5 h53"/>
  <path class="windows" stroke-dasharray="4 6" d="M52 -42 h45 M52 -30 h45 M52 -18 h45"/>
  <rect x="12" y="-23" width="24" height="9" rx="4.5" fill="#f08c3a"/>
}

view FuelTank(voyage: Voyage, fuel: Int, height: F64) {
  live tank = F64(voyage.vessel.tank_tons)
  live reserve = min(1.0, F64(voyage.reserve) / @tank)

  <g class="tank" transform="translate(74 {-double_bottom})">
    <rect class="space" y={-height} width="38" height={height}/>
    <rect
      class="level"
      y={-height}
      width="38"
      height={height}
      style.transform="scaleY({(F64(fuel) / @tank).round_to(3)})"
    />
    <path class="reserve" d="M0 {-height * @reserve} h38"/>
    <text class="caption" x="19" y="-32">"FUEL"</text>
  </g>
}

// Each hold is as wide as its part of all the volume.
view Holds(voyage: Voyage, stowed: [Int], length: F64, deck: F64, is_limit: Bool) {
  live holds = voyage.holds()
  live pixels_per_volume = length / F64(@holds.sum(hold => Int(hold.volume)))
  live height = deck - double_bottom - 5.0

  for at, hold in @holds key at {
    left = engine_room + F64(@holds[at + 1..].sum(aft => Int(aft.volume))) * @pixels_per_volume
    width = F64(hold.volume) * @pixels_per_volume - 5.0
    fullness = F64(stowed[at] * voyage.stowage().units) / F64(Int(hold.volume) * 100)

    <g
      class="hold"
      class.limit={is_limit and hold.is_open}
      transform="translate({left} {-double_bottom})"
    >
      <rect class="hatch" x="8" y={-@height - 18.0} width={width - 16.0} height="13" rx="2"/>
      <rect class="space" y={-@height} width={width} height={@height}/>
      <rect
        class="level"
        y={-@height}
        width={width}
        height={@height}
        fill={voyage.cargo.color}
        style.transform="scaleY({fullness.round_to(3)})"
      />
      <rect class="grain" y={-@height} width={width} height={@height} fill="url(#grain)"/>
      if not hold.is_open {
        <path class="shut" d="M0 0 L{width} {-@height} M{width} 0 L0 {-@height}"/>
      }
      <text class="caption" x={width / 2.0} y={-@height - 7.5}>"{at + 1}"</text>
      <rect class="plate" x={width / 2.0 - 31.0} y={5.0 - @height} width="62" height="21" rx="5"/>
      <text class="tons" x={width / 2.0} y={20.0 - @height}>
        if hold.is_open { {words.tons(stowed[at])} } else { "Closed" }
      </text>
    </g>
  }
}
