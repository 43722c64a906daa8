.chart { display: block; width: 100%; max-width: 34rem; margin: auto; border-radius: var(--radius); background: light-dark(#cfe6f1, #12304a) }
.grid { stroke: light-dark(#ffffff90, #ffffff18); stroke-width: 10 }
.land { fill: light-dark(#efe2bf, #4a4636); stroke: light-dark(#c3ae7c, #6d6547); stroke-width: 14 }
.river { fill: none; stroke: #58b598; stroke-width: 30 }
.course { fill: none; stroke: var(--primary-text); stroke-width: 28; stroke-linejoin: round }
.dot { fill: var(--card); stroke: var(--primary-text); stroke-width: 20 }
.position { fill: #ffd43b; stroke: var(--navy); stroke-width: 26 }
text { fill: var(--foreground); font-size: 145px; text-anchor: middle }
.harbor:focus:not(:focus-visible) { outline: none }
.harbor:focus-visible .dot { stroke-width: 90 }
.harbor:not(.called) { cursor: copy }
.called .dot, .harbor:hover .dot { fill: var(--primary-text) }
.called text { font-weight: 700 }
