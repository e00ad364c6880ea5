section.panel { min-height: 6.4rem; gap: 0.3rem; align-content: start; justify-items: start }
h3, p { margin: 0 }
h3 { font-size: 1.05rem; color: var(--cream) }
.wrong h3 { color: var(--wrong) }
.right h3 { color: var(--right) }
section.right { border-color: var(--right) }
