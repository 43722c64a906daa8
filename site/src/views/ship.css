.bottom { fill: #a8372c }
.marking { fill: none; stroke: #fff; stroke-width: 1.8 }
.house { fill: #fbfaf6; stroke: #c5ccd2 }
.windows { stroke: #2c4a60; stroke-width: 5 }
.rigging { stroke: #77858f; stroke-width: 2 }
.hatch { fill: #5f6e7a }
.space { fill: #121c25 }
.shut { stroke: #65727d; stroke-width: 2 }
.plate { fill: #121c25cc }
.level { transition: transform var(--settle) }
.tank .level { fill: #8362d6 }
.reserve { stroke: #fff; stroke-dasharray: 3 2 }
.grain { stroke: #ffffff30 }
.limit .grain { stroke: var(--limit); stroke-width: 3.5 }
.load-line { stroke: var(--limit); stroke-width: 8; stroke-linecap: round }
.limit .hatch { fill: var(--limit) }

text { fill: #fff; font-weight: 700 }
.name { font-size: 10.5px; letter-spacing: 0.08em }
.caption { font-size: 11px; text-anchor: middle }
.tons { font-size: 13px; text-anchor: middle }

/* The tons are listed below a small drawing, so each hold has just its number, in their place. */
@container (max-width: 44rem) {
  .plate, .tons { display: none }
  .hold .caption { font-size: 32px; transform: translateY(44px); stroke: #121c25; stroke-width: 6; stroke-linejoin: round; paint-order: stroke }
}
