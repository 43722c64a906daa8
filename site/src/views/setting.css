.setting { display: flex; justify-content: space-between; align-items: center; gap: 0.5rem }
.input { flex: none; width: 7.5rem }
small { display: block; font-weight: 400; color: var(--muted-foreground) }
