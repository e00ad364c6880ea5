aside.panel { font-size: 0.83rem; color: var(--muted-foreground) }
aside p { margin: 0; max-width: none }
strong { color: var(--cream); font-weight: 600 }

.signs { display: flex; flex-wrap: wrap; justify-content: space-between; gap: 0.5rem 1rem; margin: 0; padding: 0 }
.signs li { flex: 1 1 13rem; display: flex; align-items: center; gap: 0.6rem; margin: 0 }
svg { flex: none; width: 2.4rem; border-radius: 6px; background: var(--ink) }
path { fill: #f5a25d99; stroke: var(--copper); stroke-width: 1.5 }

.handbook { width: min(36rem, 100vw - 1.5rem); max-width: none }
.handbook h2 { outline: none }
.handbook li { margin-block: 0.5rem }
details { margin-block: 0.75rem }
