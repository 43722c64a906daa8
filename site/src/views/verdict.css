.verdict {
  display: grid;
  grid-template-columns: minmax(14.5rem, auto) 1fr;
  gap: 0.75rem 1.5rem;
  align-items: center;
  /* This has room for the longest reason, so that the ship doesn't jump as the reason changes. */
  min-height: 7.25rem;
}

p, h2 { margin: 0 }
.load { font: 700 3.5rem/1.05 var(--font-heading); letter-spacing: -0.02em; white-space: nowrap }
.goods { font: italic 1.15rem var(--font-heading); color: var(--muted-foreground) }
.why { border-left: 4px solid var(--limit); padding-left: 1.1rem }
h2 { font-size: 1.6rem; line-height: 1.3; color: var(--limit-text) }
.blame { font-weight: 600 }
.refused .load { color: var(--limit-text) }
.refused .reason { font: 1.4rem/1.3 var(--font-heading) }

@media (max-width: 44rem) {
  .verdict { grid-template-columns: 1fr }
  h2 { font-size: 1.35rem }
}

.reminder { display: none }
.reminder b { flex: none; font: 700 1.3rem var(--font-heading) }

@media (width < 64rem) {
  .reminder {
    position: sticky;
    top: 0;
    z-index: 2;
    display: flex;
    align-items: center;
    gap: 0.75rem;
    margin: -0.4rem -1rem 0.4rem;
    padding: 0.6rem 1rem;
    border-radius: 11px 11px 0 0;
    background: var(--navy);
    color: #f5f1e8;
  }
}
