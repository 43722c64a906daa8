ul { margin: 0; padding: 0; list-style: none }
li { display: grid; grid-template-columns: 1fr auto auto; gap: 0.75rem; align-items: center; margin: 0; padding: 0.5rem 0; border-top: 1px solid var(--border) }
small { display: block; color: var(--muted-foreground) }
b { color: light-dark(#19703f, #6fd79b); font-size: 1.05rem; font-variant-numeric: tabular-nums }
