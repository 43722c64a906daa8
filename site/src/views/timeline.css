.timeline { display: grid; grid-template-columns: 9.5rem minmax(0, 1fr); gap: 1.25rem; padding: 0.75rem 1.25rem 0.5rem 1rem; border-top: 1px solid var(--border) }
.controls { display: grid; grid-template-columns: auto 1fr auto; gap: 0.35rem; align-content: start; align-items: center }
.controls .primary { grid-column: 1 / -1 }

.track { position: relative; border-radius: 6px }
.track:has(:focus-visible) { outline: 2px solid var(--ring); outline-offset: 2px }
.track input { position: absolute; inset: 0 -8px; width: calc(100% + 16px); max-width: none; height: 100%; margin: 0; opacity: 0; cursor: ew-resize }
.playhead { position: absolute; inset-block: -3px; width: 3px; margin-left: -1.5px; background: var(--foreground); pointer-events: none }
.playhead::before { content: ""; position: absolute; top: -4px; left: -5px; width: 13px; height: 13px; border-radius: 50%; background: inherit }

.track svg { display: block; width: 100%; height: 4.5rem; border-radius: 6px; background: light-dark(#e2f0f7, #12283a) }
.salt { fill: #3273a030 }
.brackish { fill: #329da040 }
.fresh { fill: #32a07b50 }
.shoal { fill: light-dark(#c9ae80, #7a6545) }
.shoal.limit { fill: var(--limit) }
.load-line { stroke: var(--limit); stroke-width: 9; vector-effect: non-scaling-stroke }
.hull { fill: light-dark(#1b3a5726, #9cc8ea26) }
.keel { fill: none; stroke: light-dark(#1b3a57, #9cc8ea); stroke-width: 2; vector-effect: non-scaling-stroke }

.ports { display: flex; justify-content: space-between }
.ports div { display: flex; justify-content: center; align-items: start; width: calc(100% / var(--steps)) }
.ports button { flex: 0 1 auto; width: auto; min-width: min-content; padding: 0.3rem 0.2rem; font-size: 0.8rem; line-height: 1.15; text-align: center; white-space: normal; overflow-wrap: normal }
.ports button:hover { text-decoration: underline }

@media (max-width: 80rem) {
  .ports:has(> :nth-child(8)) button { writing-mode: vertical-rl; white-space: nowrap }
}

@media (max-width: 44rem) {
  .timeline { grid-template-columns: minmax(0, 1fr) }
  .controls { grid-template-columns: 1fr auto auto auto }
  .controls .primary { grid-column: auto }
  .ports:has(> :nth-child(6)) button { writing-mode: vertical-rl; white-space: nowrap }
}
