.loupe { position: absolute; top: 4%; right: 1.8%; width: 15.5%; border: 3px solid #fff; border-radius: 50%; box-shadow: 0 3px 12px #10293a50 }
g { transition: transform var(--settle) }
.bottom { fill: #a8372c }
.ticks { stroke: #fff }
.water { fill: var(--sea); fill-opacity: 0.88; transition: fill var(--settle) }
text { fill: #fff; font-size: 11px; font-weight: 700; text-anchor: end }
