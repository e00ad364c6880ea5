.toolbar { display: flex; flex-wrap: wrap; align-items: center; gap: 0.4rem }
.tip { margin: 0; font-size: 0.85rem; color: var(--muted-foreground) }
