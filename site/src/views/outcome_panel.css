section.panel { border-color: var(--wrong); outline: none }
section.found { border-color: var(--brass) }
h3, p { margin: 0 }
h3 { font: 700 1.3rem var(--font-heading); color: var(--wrong) }
.found h3 { color: var(--brass) }

ul { display: flex; flex-wrap: wrap; gap: 0.2rem 0.9rem; margin: 0; padding: 0; list-style: none }
li { display: flex; align-items: center; gap: 0.3rem; margin: 0; color: var(--muted-foreground); text-decoration: line-through }
li.earned { color: var(--foreground); text-decoration: none }
li.earned :global(svg) { color: var(--brass); fill: currentColor }
