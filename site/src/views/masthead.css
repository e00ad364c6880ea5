header { display: flex; align-items: center; gap: 0.25rem; margin-bottom: 0.75rem }
h1 { display: flex; align-items: center; gap: 0.6rem; margin: 0 auto 0 0; font-size: 1.5rem; color: var(--cream) }
img { width: 1.4em }

@media (max-width: 56rem) {
  header { gap: 0; margin-bottom: 0 }
  h1 { font-size: 1.1rem }
}
