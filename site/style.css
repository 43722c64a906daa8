@import "stet/look";

@palette { color: #16607f; gray: cool }

:root {
  --font-heading: Charter, "Iowan Old Style", Cambria, "Liberation Serif", serif;
  --radius: 8px;
  --paper: light-dark(#f5f1e8, #0c151c);
  --card: light-dark(#ffffff, #121d26);
  --background: light-dark(#ffffff, #121d26);
  --navy: #10293a;

  /* Orange is kept for whatever sets the load. */
  --limit: #e8590c;
  --limit-text: light-dark(#b33f00, #ff9d5c);
}

html { scroll-padding-top: 5rem }
html, body { background: var(--paper) }
h2 { font-family: var(--font-heading) }

.eyebrow {
  font-size: 0.72rem;
  font-weight: 600;
  letter-spacing: 0.09em;
  text-transform: uppercase;
  color: var(--muted-foreground);
}

.panel { background: var(--card); border: 1px solid var(--border); border-radius: 12px; min-width: 0 }

.input { padding-right: 0.55rem; white-space: nowrap }
.input input { min-width: 0; width: 100% }

.padded { padding: 1rem 1.25rem 1.25rem }
.padded h2 { margin: 0; font-size: 1.25rem }
.padded h2 + p { margin: 0 0 0.8rem }

@media print {
  :root { --paper: #fff }
}
