.toolbar { display: flex; flex-wrap: wrap; align-items: center; gap: 0.4rem }
.tip { margin: 0; font-size: 0.85rem; color: var(--muted-foreground) }
.saw { color: var(--brass); border-color: currentColor; font-weight: 700 }
.saw[aria-pressed=true] { color: var(--ink); background: var(--brass) }

/* The icons are square at most, and give up some of their width before the tools take a second row. */
.ghost { flex: 1 0 1.5rem; min-width: 0; max-width: var(--control-height) }

/* "Hint" is one of them only on a narrow phone. */
@media (width > 28rem) {
  .ghost:not(.icon) { flex: none; min-width: auto; max-width: none }
}

@media (max-width: 28rem) {
  .tip { font-size: 0.78rem; line-height: 0.95rem }
  .toolbar { gap: 0.1rem }
  .ghost { padding-inline: 0 }
  .segmented :global(svg), .saw :global(svg) { display: none }
}
