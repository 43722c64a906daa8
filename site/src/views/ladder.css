.ladder { display: grid; gap: 0.6rem; margin: 0; padding: 0; list-style: none }
li { display: grid; grid-template-columns: 1fr auto; gap: 0.15rem; margin: 0 }
b { font-variant-numeric: tabular-nums }
.track { grid-column: 1 / -1; position: relative; border-radius: 3px; background: var(--muted) }
.track::after { content: ""; position: absolute; inset-block: -3px; left: var(--mark); border-left: 2px solid var(--limit) }
.bar { height: 0.5rem; border-radius: 3px; background: #5e93ab; transition: width 0.3s }
.overrun { mask-image: linear-gradient(to right, #000 85%, transparent) }
.binding { color: var(--limit-text); font-weight: 700 }
.binding .bar { background: var(--limit) }
