/* Its sizes are in app.css, under "Room for the advice". */
section.panel { align-content: start; justify-items: start }
h3, p { margin: 0 }
h3 { color: var(--cream) }
.wrong h3 { color: var(--wrong) }
.right h3 { color: var(--right) }
section.right { border-color: var(--right) }
