.viewer { --settle: 0s; overflow: hidden }

@media (prefers-reduced-motion: no-preference) {
  .viewer:not(.playing) { --settle: 0.7s ease-out }
}

.picture { position: relative }
h2 { position: absolute; top: 0.7rem; left: 1rem; margin: 0; font-size: 1.25rem }

.readings { display: grid; grid-template-columns: repeat(5, 1fr); gap: 0.5rem; margin: 0; padding: 0.6rem 1rem }
dd { margin: 0; font-size: 1.15rem; font-weight: 600; font-variant-numeric: tabular-nums; white-space: nowrap }

@media (max-width: 44rem) {
  h2 { position: static; padding: 0.6rem 1rem 0 }
  .readings { grid-template-columns: repeat(3, 1fr) }
  dd { font-size: 1rem }
}
