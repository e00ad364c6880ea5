.controls, .valves { display: flex; flex-wrap: wrap; gap: 0.35rem }
.valves { margin-left: auto }
.controls button { min-width: 2.3rem; padding-inline: 0.6rem }
.knock { color: var(--copper); border-color: #f5a25d80; font-weight: 700 }
.knock.latest { color: var(--ink); background: var(--copper) }
.valves [aria-pressed=true] { color: var(--ink); background: var(--wrong) }

/* Two lines are kept for the reading, so that nothing jumps as the pointer crosses the trace. */
p { margin: 0; min-height: 2lh; font-size: 0.83rem; color: var(--muted-foreground) }
strong { display: block; color: var(--foreground); font-weight: 600 }

.replays { display: grid; grid-template-columns: 1fr 1fr; gap: 0.5rem }
.replays .wall { color: var(--copper) }
.replays .drawing { color: var(--chalk) }

.controls { container-type: inline-size }

@container (max-width: 25rem) {
  .knock :global(svg) { display: none }
}

/* Beside the notebook, the reading can take three lines. */
@media (width > 75rem) {
  p { min-height: 3lh }
}

/* A touch screen's buttons are taller, and the advice needs that room back. */
@media (pointer: coarse) {
  section.panel { gap: 0.4rem; padding-block: 0.6rem }
}

@media (max-width: 56rem) {
  section.panel { gap: 0.25rem; padding: 0.25rem 1rem 0.6rem }
}
