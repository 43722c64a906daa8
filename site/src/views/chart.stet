// A chart of the made-up ocean, drawn in nautical miles. Pressing a port adds it to the route.
import ../desk
import ../frames
import ../playback
import ../rules/ports { Port }
import ../rules/routing
import ../ticks

pub view Chart() {
  live course = desk.plan.calls.map(call => "{call.port.east},{call.port.south}").join(" ")

  <svg class="chart" viewBox="0 0 4800 2700" role="group" aria-label="A chart of the route">
    <path class="grid" d="M0 900 H4800 M0 1800 H4800 M1200 0 V2700 M2400 0 V2700 M3600 0 V2700"/>
    <Coasts/>
    <polyline class="course" points={@course}/>
    for port in Port.all { <Harbor port={port}/> }
    <Position/>
  </svg>
}

view Coasts() {
  <g class="land">
    <path d="M-99 -99 H2050 Q1950 200 1720 230 T1500 380 Q1200 330 1000 520 T680 650 Q520 720 520 900 Q330 1050 400 1250 T480 1600 Q400 1900 680 2020 T1050 2300 Q1350 2420 1300 2799 H-99 Z"/>
    <path d="M4899 -99 H2750 Q2800 220 3050 240 T3300 420 Q3650 380 3820 620 T4200 1050 Q4480 1200 4380 1420 T4320 1650 Q4380 1950 4100 2080 T3750 2350 Q3500 2480 3560 2799 H4899 Z"/>
    <path d="M2350 1180 q-130 -10 -110 -80 t130 -40 t90 70 t-110 50 Z"/>
    <path d="M2750 1900 q110 60 10 130 t-260 20 t20 -130 t230 -20 Z"/>
  </g>
  <path
    class="river"
    d="M520 900 q-150 -120 -280 -40 t-260 -90 M4320 1650 q130 110 250 50 t250 70"
  />
}

view Harbor(port: Port) {
  live is_called = routing.calls_at(desk.plan, port)

  fn add() { desk.change(it => routing.add(edit it, port)) }

  <g
    class="harbor"
    class.called={@is_called}
    role="button"
    aria-label="Add {port.title}"
    tabindex={if @is_called { -1 } else { 0 }}
    on.click={add()}
    on.keydown.enter={add()}
    on.keydown.space.prevent={add()}
  >
    <circle cx={port.east} cy={port.south} r="200" fill="transparent"/>
    <circle class="dot" cx={port.east} cy={port.south} r="55"/>
    <text
      x={port.east.clamp(500, 4250)}
      y={port.south + (if port.south > 1500 { 230 } else { -140 })}
    >
      {port.title}
    </text>
  </g>
}

// Where she is at the moment that the side view shows.
view Position() {
  live progress = ticks.progress_at(playback.tick)
  live from = desk.plan.calls[@progress.from.call()].port
  live to = desk.plan.calls.get(@progress.to.call())?.port else @from

  <circle
    class="position"
    cx={frames.blend(@from.east, @to.east, @progress.percent)}
    cy={frames.blend(@from.south, @to.south, @progress.percent)}
    r="75"
  />
}
