.page { max-width: 96rem; margin: 0 auto; padding: 0.75rem 1.5rem 1.25rem; background: none }

main {
  display: grid;
  grid-template: "house story" auto "house bench" minmax(0, auto) "crib bench" 1fr / minmax(0, 1.6fr) minmax(23rem, 1fr);
  gap: 0.75rem 1.5rem;
  align-items: start;
}

.story { grid-area: story; display: grid; gap: 0.25rem }
.story h2 { font: 700 1.5rem var(--font-heading); color: var(--cream) }
.story small { margin-left: 0.4rem; font: 0.85rem var(--font-sans); color: var(--muted-foreground); white-space: nowrap }

/* The house is kept short enough for its tools to fit in the window under it. */
.house { grid-area: house; display: grid; gap: 0.6rem; width: min(100%, max(32rem, 150dvh - 18rem)); margin: 0 auto }
.bench { grid-area: bench; display: grid; gap: 0.75rem }
.crib { grid-area: crib }

@media (max-width: 56rem) {
  .page { padding: 0.5rem 0.6rem 1rem }
  main { grid-template: "story" "house" "bench" "crib" / minmax(0, 1fr) }
}
