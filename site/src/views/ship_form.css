fieldset { display: block; min-width: 0; margin: 0; padding: 0; border: 0 }
legend { margin-bottom: 0.4rem; padding: 0 }
.vessels, .holds, .cargoes { display: grid; gap: 0.35rem }
.holds { grid-auto-flow: column; grid-auto-columns: 1fr }
.cargoes { grid-template-columns: 1fr 1fr }

.choice {
  position: relative;
  display: flex;
  align-items: center;
  gap: 0.45rem;
  width: auto;
  padding: 0.5rem 0.55rem;
  border: 1px solid var(--border);
  border-radius: var(--radius);
  font-weight: 400;
}

.choice input { position: absolute; inset: 0; width: 100%; height: 100%; margin: 0; opacity: 0; cursor: pointer }
.choice:hover { background: var(--muted) }
.choice:has(:checked) { border-color: var(--primary-text); background: color-mix(in srgb, var(--primary-text) 13%, transparent) }
.choice:has(:focus-visible) { outline: 2px solid var(--ring); outline-offset: 1px }
.choice small { display: block; color: var(--muted-foreground) }
.choice svg { flex: none; width: 4rem }
.holds .choice { justify-content: center; font-weight: 600 }
.holds .choice:not(:has(:checked)) { border-style: dashed; color: var(--muted-foreground); text-decoration: line-through }
.swatch { flex: none; width: 0.8rem; height: 0.8rem; border-radius: 50% }
