.viewer { --settle: 0s; position: relative; overflow: hidden; container-type: inline-size }

@media (prefers-reduced-motion: no-preference) {
  .viewer:not(.playing) { --settle: 0.7s ease-out }
}

.picture { position: relative }
h2 { position: absolute; z-index: 1; inset: 0.6rem 20% auto; margin: 0; text-align: center; font-size: 1.25rem }

.legend { display: none; grid-template-columns: repeat(auto-fill, minmax(4.5rem, 1fr)); gap: 0.35rem 0.5rem; margin: 0; padding: 0.6rem 1rem; border-bottom: 1px solid var(--border); list-style: none }
.legend li { margin: 0; font-size: 0.85rem; line-height: 1.3; color: var(--muted-foreground) }
.legend b { display: block; font-size: 1rem; font-weight: 600; font-variant-numeric: tabular-nums; color: var(--foreground) }
.legend .limit b { color: var(--limit-text) }

/* At this width, scene.css and ship.css take the same figures out of the drawing. */
@container (max-width: 44rem) {
  .legend { display: grid }
}

.readings { display: grid; grid-template-columns: repeat(5, 1fr); gap: 0.5rem; margin: 0; padding: 0.6rem 1rem }
dd { margin: 0; font-size: 1.15rem; font-weight: 600; font-variant-numeric: tabular-nums; white-space: nowrap }
.story { margin: 0; padding: 0 1rem 0.6rem; font: italic 1.05rem var(--font-heading); color: var(--muted-foreground) }

@media (max-width: 44rem) {
  h2 { position: static; padding: 0.6rem 1rem; font-size: 1.1rem; text-align: left }
  .story { min-height: 3.6rem }
  .readings { grid-template-columns: repeat(3, 1fr) }
  dd { font-size: 1rem }
}
