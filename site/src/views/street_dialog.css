.street { width: min(42rem, 100vw - 1.5rem); max-width: none }
.houses { display: grid; grid-template-columns: repeat(4, minmax(0, 1fr)); gap: 0.6rem; margin: 1rem 0 }

button.door {
  display: grid;
  justify-items: center;
  padding: 0.9rem 0.25rem 0.6rem;
  text-align: center;
  background: linear-gradient(#3a4a63 2.6rem, #4a302b 0);
  clip-path: polygon(50% 0, 100% 2rem, 100% 100%, 0 100%, 0 2rem);
}

button.door:hover, button.door:focus-visible { filter: brightness(1.35); outline-offset: -3px }
button.door[aria-current=true] { background: linear-gradient(#8a5a2b 2.6rem, #5c3a31 0) }

b { margin-bottom: 0.7rem; font: 700 1.25rem var(--font-heading); color: var(--cream) }
small { color: #c5b8b0; line-height: 1.4rem }
.stars { font-size: 1rem; color: var(--brass) }
.missed { color: var(--wrong) }

@media (max-width: 34rem) {
  .houses { grid-template-columns: repeat(3, minmax(0, 1fr)) }
  span { font-size: 0.78rem }
}
