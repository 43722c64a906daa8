.call { position: relative; flex: 1; min-width: 0; display: grid; grid-template-columns: 1fr 1.08fr; gap: 0.3rem 0.5rem; padding-bottom: 1.2rem; align-items: center }
.heading { grid-column: 1 / -1; display: flex; align-items: center; justify-content: space-between }
.heading select { width: auto; field-sizing: content; padding-left: 0; border-color: transparent; background-color: transparent; box-shadow: none; font: 700 1.1rem var(--font-heading) }

label, .parts, .usual { font-size: 0.75rem; font-weight: 400; color: var(--muted-foreground) }
label { display: flex; gap: 0.2rem; align-items: center; min-width: 0 }
.name { flex: none; width: 2.2rem }
label select, label :global([type=number]), label .input { min-height: 1.85rem; height: 1.85rem; padding-block: 0; font-size: 0.8rem; color: var(--foreground) }
label select { flex: 1; min-width: 0; padding-inline: 0.25rem 0; appearance: auto; background-image: none }
.bound .name { width: auto; white-space: nowrap }
.bound .input { flex-grow: 1 }
.fuel-first { grid-column: 2; flex-direction: row; align-items: center; gap: 0.4rem; margin-left: 2.4rem; color: var(--foreground) }
.fuel-first input { margin: 0 }

/* Its room is always kept, so that nothing moves from under the click that ends a depth's typing. */
.usual { position: absolute; bottom: 0.15rem; margin: 0; line-height: 1; white-space: nowrap }

@media (max-width: 28rem) {
  .call { grid-template-columns: 1fr 1fr; align-items: end }
  .parts { line-height: 2.25rem }
  .fuel-first { min-height: 2rem; margin-left: 0 }
  label { flex-direction: column; align-items: stretch; gap: 0 }
  label select, label :global([type=number]), label .input { flex: none; height: 2.25rem; font-size: 1rem }
  label .input :global([type=number]) { flex: 1 }
}
