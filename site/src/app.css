.page { max-width: 96rem; margin: 0 auto; padding: 0.75rem 1.5rem 1.25rem; background: none; outline: none }

main {
  display: grid;
  grid-template: "house story" auto "house bench" 1fr / minmax(0, 1.6fr) minmax(23rem, 1fr);
  gap: 0.75rem 1.5rem;
  align-items: start;
}

.story { grid-area: story; display: grid; gap: 0.25rem }
.story h2 { font: 700 1.5rem var(--font-heading); color: var(--cream) }
.story p { margin: 0 }
.story .practice { color: var(--brass) }
.story small { margin-left: 0.4rem; font: 0.85rem var(--font-sans); color: var(--muted-foreground); white-space: nowrap }

/* The house is kept short enough for its tools to fit in the window under it. */
.house { grid-area: house; display: grid; gap: 0.6rem; width: min(100%, max(32rem, 150dvh - 18rem)); margin: 0 auto }
.bench { grid-area: bench; display: grid; gap: 0.75rem }

@media (max-width: 56rem) {
  .page { padding: 0.5rem 0.6rem 1rem }
  main { display: flex; flex-direction: column; align-items: stretch; gap: 0.5rem; max-width: 40rem; margin: 0 auto }

  /* The crib sheet goes last, which keeps the trace close to the house. */
  .house { display: contents }
  .crib { order: 1 }
}
