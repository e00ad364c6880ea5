.toolbar { display: flex; flex-wrap: wrap; align-items: center; gap: 0.4rem }
.tip { margin: 0; font-size: 0.85rem; color: var(--muted-foreground) }
.saw { color: var(--brass); border-color: currentColor; font-weight: 700 }
.saw[aria-pressed=true] { color: var(--ink); background: var(--brass) }

@media (max-width: 28rem) {
  .tip { font-size: 0.78rem; line-height: 0.95rem }
  .toolbar { gap: 0.1rem }
  .segmented :global(svg) { display: none }
}
