// The port behind the ship, standing on y = 0. Its buildings follow the work that's done there.
import ../rules/voyage { Call }

pub view Shore(call: Call) {
  <path class="hills" d="M-200 0 Q-40 -120 130 -70 T420 -84 T760 -52 T1040 -40 T1200 0 Z"/>
  match call.work {
    :load => <Elevator/>
    :discharge => for left in [250, 440, 630] { <Crane left={left}/> }
    :no_cargo => <Lighthouse/>
  }
  if call.refuel != :no_fuel {
    for left in [846, 896, 946] {
      <path class="building" d="M{left} -10 v-28 q21 -12 42 0 v28 z"/>
    }
  }
  <path class="quay" d="M-60 0 v-11 h1120 v11 z"/>
}

view Elevator() {
  for silo in 0..6 {
    <path class="building" d="M{300 + silo * 42} 0 v-128 l20 -14 l20 14 v128 z"/>
  }
  <path class="building" d="M556 0 v-176 l17 -10 l17 10 v176 z M312 -151 h246 v7 h-246 z"/>
  <path class="steel" d="M590 -160 L720 -104 V0 M655 -132 V0"/>
}

view Crane(left: Int) {
  <g transform="translate({left} 0)">
    <path
      class="steel"
      d="M0 0 L12 -104 h22 L46 0 M6 -56 h34 M23 -120 v-40 L118 -176 L30 -112 M23 -160 L0 -120"
    />
    <path class="building" d="M-4 -124 h46 v22 h-46 z M117 -176 h2 v52 l10 14 h-22 l10 -14 z"/>
  </g>
}

view Lighthouse() {
  <path class="building" d="M560 0 l9 -140 h-5 v-5 h7 v-15 l9 -9 l9 9 v15 h7 v5 h-5 l9 140 z"/>
  <rect x="575" y="-158" width="10" height="10" fill="#ffe28a"/>
}
