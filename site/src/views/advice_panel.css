/* The look enlarges text for a touch screen, and long advice would then run off a laptop's window. */
section.panel { min-height: 6.4rem; gap: 0.3rem; font-size: 0.875rem; align-content: start; justify-items: start }
h3, p { margin: 0 }
h3 { font-size: 1.05rem; color: var(--cream) }
.wrong h3 { color: var(--wrong) }
.right h3 { color: var(--right) }
section.right { border-color: var(--right) }

/* Here it's above the trace, so its height is fixed to keep that still. It holds five lines. */
@media (max-width: 56rem) {
  section.panel { min-height: 0; gap: 0.15rem; padding: 0.4rem 0.7rem; overflow-y: auto; font-size: 0.8rem; line-height: 1.05rem }
  #advice { height: 7.6rem }
  h3 { font-size: 0.95rem }
}
