@import "stet/look";

@palette { color: #f0b45c; gray: cool }

/* It's always night on Solder Street. */
:root {
  color-scheme: dark;
  --font-heading: "Iowan Old Style", "Palatino Linotype", Palatino, Georgia, serif;
  --radius: 8px;
  --panel: #16232e;
  --ink: #0a1118;
  --line: #2c3f4e;
  --cream: #f3e3c3;

  /* Everywhere on the page, copper is the wall's plumbing and blue is the player's chalk. */
  --copper: #f5a25d;
  --chalk: #aee3ff;
  --brass: #f0c565;
  --wrong: #ff8b94;
  --right: #8fe0a8;
}

body {
  min-height: 100dvh;
  background: linear-gradient(#0b1320, #142737);
}

/* Here a long notebook can make the page scroll, and a new scroll bar would move the wall. */
@media (max-width: 75rem) {
  html { overflow-y: scroll }
}

.panel {
  display: grid;
  gap: 0.65rem;
  padding: 0.85rem 1rem;
  border: 1px solid var(--line);
  border-radius: 12px;
  background: var(--panel);
}

dialog { background: var(--panel) }

dialog.confirm {
  /* The question about a cut stays clear of the mark that it's asking about. */
  margin-block: auto 1rem;

  /* On a zoomed page a question can fill the screen, so a swipe on it has to move the page. */
  overscroll-behavior: auto;

  /* These place the notices, below. */
  anchor-name: --question;
  --top: 0.5rem;
}

dialog.confirm::backdrop { background: #00000030 }

/* While a question is open, Stet moves its own notices and the toasts into it. They go to the top of
   the window, and get only the room that's above the question, so what won't fit is cut off at the
   top. The toasts come with a height limit of their own, which this overrides. */
dialog.confirm :is(#notices, .toasts) {
  --toasts-inset: var(--top) 1rem auto auto;
  position-anchor: --question;
  position-area: top span-all;
  inset-block: var(--top) auto;
  max-height: calc(100% - var(--top) - 0.5rem) !important;
  align-content: unsafe end;
  overflow: hidden;
}

/* This leaves room for the notice about a failed save. */
dialog.confirm:has(#notices p) .toasts { --top: min(4.75rem, 100% - 0.5rem) }
