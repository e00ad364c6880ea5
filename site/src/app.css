.page { max-width: 96rem; margin: 0 auto; padding: 0.75rem 1rem 1.25rem; background: none; outline: none }

main {
  display: grid;
  grid-template: "house story pad" auto "house bench pad" 1fr / minmax(0, 1.6fr) minmax(23rem, 1fr) 20.5rem;
  gap: 0.75rem;
  align-items: start;
}

/* The advice is below this, so it's no larger on a touch screen. */
.story { grid-area: story; display: grid; gap: 0.25rem; font-size: 0.875rem }
.story h2 { margin: 0; font: 700 1.5rem var(--font-heading); color: var(--cream) }
.story p { margin: 0 }
.story .practice { color: var(--brass) }
.story small { margin-left: 0.4rem; font: 0.85rem var(--font-sans); color: var(--muted-foreground); white-space: nowrap }

/* The house is kept short enough for its tools to fit in the window under it. */
.house { grid-area: house; display: grid; gap: 0.6rem; width: min(100%, max(32rem, 150dvh - 18rem)); margin: 0 auto }
.bench { grid-area: bench; display: grid; gap: 0.75rem }

/* A long notebook scrolls by itself, so the wall stays in view beside it. */
.pad { grid-area: pad; display: grid; grid-template-rows: auto minmax(0, 1fr); max-height: calc(100dvh - 5rem) }

/* With no room for a third column, the notebook goes under the advice. */
@media (max-width: 75rem) {
  main { grid-template: "house story" auto "house bench" auto "house pad" 1fr / minmax(0, 1.6fr) minmax(23rem, 1fr) }
  .pad { max-height: none }
}

@media (max-width: 56rem) {
  .page { padding: 0.25rem 0.6rem 1rem }
  main { display: flex; flex-direction: column; align-items: stretch; gap: 0.25rem; max-width: 40rem; margin: 0 auto }
  .story { gap: 0; font-size: 0.83rem; line-height: 1.05rem }
  .story h2 { font-size: 1.15rem }

  /* The advice and the count come straight after the tools, and then the trace and the notebook. */
  .house, .bench, .pad { display: contents }
  .echoes { order: 1 }
  .crib { order: 3 }
}
