/* The panel's spacing and the reading's height are in app.css, under "Room for the advice". */
.controls, .valves { display: flex; flex-wrap: wrap; gap: 0.35rem }
.valves { margin-left: auto }
.controls button { min-width: 2.3rem; padding-inline: 0.6rem }
.knock { color: var(--copper); border-color: #f5a25d80; font-weight: 700 }
.knock.latest { color: var(--ink); background: var(--copper) }
.valves [aria-pressed=true] { color: var(--ink); background: var(--wrong) }

p { margin: 0; font-size: 0.83rem; color: var(--muted-foreground) }
strong { display: block; color: var(--foreground); font-weight: 600 }

.replays { display: grid; grid-template-columns: 1fr 1fr; gap: 0.5rem }
.replays .wall { color: var(--copper) }
.replays .drawing { color: var(--chalk) }

.controls { container-type: inline-size }

@container (max-width: 25rem) {
  .knock :global(svg) { display: none }
}
