.sheet { grid-column: 1 / -1; display: grid; grid-template-columns: minmax(0, 1fr); gap: 1rem }
header { display: flex; justify-content: space-between; align-items: start; gap: 1rem; border-bottom: 3px double var(--muted-foreground) }
.totals { display: grid; grid-template-columns: repeat(4, 1fr); gap: 0.7rem 1rem; margin: 0 }
dd { margin: 0; font-weight: 600 }
.limit { color: var(--limit-text); font-weight: 700 }
.mark { display: block; font-style: italic; line-height: 1.1 }
.small-print { margin: 0; font-size: 0.8rem }

/* Between a phone's cards and a wide screen, the calls only fit if they're set closely. */
@media screen and (40rem < width < 80rem) {
  .sheet :global(:is(td, th)) { font-size: 0.72rem }
  .sheet :global(:is(td, th):not(:first-child, :last-child)) { padding-inline: 0.25rem }
}

@media screen and (max-width: 44rem) {
  .totals { grid-template-columns: 1fr 1fr }
}

/* These tables don't turn into cards, so on a phone they're set closely too. */
@media screen and (max-width: 28rem) {
  .sheet :global(:is(#hold-table, #parcel-table) :is(td, th)) { font-size: 0.8rem }
  .sheet :global(:is(#hold-table, #parcel-table) :is(td, th):not(:first-child, :last-child)) { padding-inline: 0.25rem }
}

@media print {
  .sheet { padding: 0; border: 0 }
  button { display: none }
  .sheet :global(:is(td, th)) { padding: 0.2rem 0.35rem; height: auto; font-size: 9pt }
}
