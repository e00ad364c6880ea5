.toolbar { --icon-width: 2rem; display: flex; flex-wrap: wrap; align-items: center; gap: 0.4rem }
.tip { margin: 0; font-size: 0.85rem; color: var(--muted-foreground) }
.saw { color: var(--brass); border-color: currentColor; font-weight: 700 }
.saw[aria-pressed=true] { color: var(--ink); background: var(--brass) }

/* The icons give up some of their width before the tools take a second row. */
.icon { flex: 1 0 1.5rem; min-width: 0; max-width: var(--icon-width) }

@media (pointer: coarse) {
  .toolbar { --icon-width: 2.75rem }
}

@media (max-width: 28rem) {
  .tip { font-size: 0.78rem; line-height: 0.95rem }
  .toolbar { gap: 0.1rem }
  .ghost { flex: 1 0 1.5rem; min-width: 0; max-width: var(--icon-width); padding-inline: 0 }
  .segmented :global(svg), .saw :global(svg) { display: none }
}
