.scene { display: block; width: 100% }
.zenith { stop-color: light-dark(#b9dcee, #0e1d33) }
.horizon { stop-color: light-dark(#fbf3df, #4a4f68) }
.clouds { stroke: light-dark(#ffffffb0, #ffffff14); stroke-width: 18; stroke-linecap: round }

.sea { fill: var(--sea); transition: fill var(--settle) }
.wash { opacity: 0.14 }
.waterline { stroke: #e9fbff; stroke-width: 2 }
.ripples { stroke: #ffffff45; stroke-width: 1.5; stroke-dasharray: 26 64 12 48; stroke-linecap: round }

.ship, .bed { transition: transform var(--settle) }
.sand { fill: light-dark(#b99a68, #5f4e35) }
.clearance { fill: #ffffff38 }
.limit .clearance { fill: #ff6a13 }
text { fill: #fff; font-size: 15px; font-weight: 700; text-anchor: end }

@container (max-width: 44rem) {
  text { display: none }
}

@media (prefers-reduced-motion: no-preference) {
  .ripples { animation: drift 9s linear infinite }
}

@keyframes drift {
  to { transform: translateX(-150px) }
}
