.masthead {
  display: flex;
  flex-wrap: wrap;
  align-items: center;
  gap: 0.4rem 2rem;
  padding: 0.6rem max(1.25rem, 50% - 46.75rem);
  background: var(--navy);
  color: #f5f1e8;
}

h1 { display: flex; align-items: center; gap: 0.5rem; margin: 0; font-size: 1.3rem }
.examples { display: flex; align-items: center; gap: 0.35rem; padding: 3px; overflow-x: auto }
.examples button { flex: none; border: 1px solid #ffffff30; border-radius: 2rem }
.examples [aria-pressed="true"] { background: #f5f1e8; color: var(--navy) }
.history { display: flex; margin-left: auto }

main { display: grid; gap: 1rem 1.5rem; max-width: 96rem; margin: 0 auto; padding: 1rem 1.25rem 3rem }
.answer { display: grid; gap: 0.75rem; min-width: 0 }
.findings { display: grid; grid-template-columns: repeat(auto-fit, minmax(min(100%, 24rem), 1fr)); gap: 1rem; min-width: 0 }
aside { padding: 0.4rem 1rem 1rem }

/* On a wide screen the choices stay in sight beside whatever part of the answer is being read. */
@media screen and (min-width: 64rem) {
  main { grid-template-columns: 24rem minmax(0, 1fr); grid-template-rows: auto 1fr; align-items: start }
  aside { grid-area: 1 / 1 / span 2; position: sticky; top: 1rem; max-height: calc(100dvh - 2rem); overflow-y: auto }
}

@media screen and (max-width: 66rem) {
  .examples { order: 1; width: 100% }
}

@media screen and (max-width: 56rem) {
  .masthead { column-gap: 0; padding-inline: 0.75rem }
  main { padding-inline: 0.75rem }
  .answer :global(.viewer) { margin-inline: -0.75rem; border-inline: 0; border-radius: 0 }
}

/* A printout has just the verdict and the voyage sheet. */
@media print {
  .masthead, aside, main :global(.panel:not(.sheet)) { display: none }
  main { padding: 0 0.75rem }
}
