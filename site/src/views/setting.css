.setting { display: grid; grid-template-columns: 1fr 7.5rem; align-items: center }
small { display: block; font-weight: 400; color: var(--muted-foreground) }
