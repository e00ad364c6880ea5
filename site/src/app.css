.page { max-width: 96rem; margin: 0 auto; padding: 0.75rem 1rem 1.25rem; background: none; outline: none }

main {
  display: grid;
  grid-template: "house story pad" auto "house bench pad" 1fr / minmax(0, 1.6fr) minmax(23rem, 1fr) 20.5rem;
  gap: 0.75rem;
  align-items: start;
}

.story { grid-area: story; display: grid }
.story h2 { margin: 0; font: 700 1.5rem var(--font-heading); color: var(--cream) }
.story p { margin: 0 }
.story .practice { color: var(--brass) }
.story small { margin-left: 0.4rem; font: 0.85rem var(--font-sans); color: var(--muted-foreground); white-space: nowrap }

/* The house is kept short enough for its tools to fit in the window under it. */
.house { grid-area: house; display: grid; gap: 0.6rem; width: min(100%, max(32rem, 150dvh - 18rem)); margin: 0 auto }
.bench { grid-area: bench; display: grid; gap: 0.75rem }

/* A long notebook scrolls by itself, so the wall stays in view beside it. */
.pad { grid-area: pad; display: grid; grid-template-rows: auto minmax(0, 1fr); max-height: calc(100dvh - 5rem) }

/* With no room for a third column, the notebook goes under the advice. */
@media (max-width: 75rem) {
  main { grid-template: "house story" auto "house bench" auto "house pad" 1fr / minmax(0, 1.6fr) minmax(23rem, 1fr) }
  .pad { max-height: none }
}

/* A phone has one column: the story, the wall, the tools, the advice and the count, in the order of
   the markup, and then these three. */
@media (max-width: 56rem) {
  .page { padding: 0.25rem 0.6rem 1rem }
  main { display: flex; flex-direction: column; align-items: stretch; gap: 0.25rem; max-width: 40rem; margin: 0 auto }
  .house, .bench, .pad { display: contents }
  .echoes { order: 1 }
  .pad > :global(#notebook) { order: 2 }
  .crib { order: 3 }
}

/* Room for the advice

   The rest of this file sizes the story, the echoes' panel and the advice's, so that all of the
   advice is on the first screen. room.tests checks that. These are the heights in px at their worst,
   which is in practice, with the longest story and a touch screen.

     At 1280 by 760             At 390 by 800
     masthead           68      masthead                48
     story             135      story                  105
     echoes            352      wall                   247
     advice, 6 lines   175      tools and their tip     74
     2 gaps             24      advice, 5 lines        122
                                count                   39
                                5 gaps                  20
     in all            754      in all                 655

   On the phone, what's left is for the outcome, which takes the tools' place after a cut. */

/* The look would enlarge this text for a touch screen. */
.story, .bench > :global(.panel) { font-size: 0.875rem }

.story { gap: 0.25rem }
.bench > :global(.panel) { min-height: 6.4rem; gap: 0.3rem }
.bench :global(h3) { font-size: 1.05rem }

/* The reading keeps room for its longest words, so that nothing jumps as the pointer crosses the
   trace. Beside the notebook, those take three lines. */
.echoes :global(#reading) { min-height: 2lh }

@media (width > 75rem) {
  .echoes :global(#reading) { min-height: 3lh }
}

/* A touch screen's buttons are taller, and this takes that room back. */
@media (pointer: coarse) {
  .echoes > :global(.panel) { gap: 0.4rem; padding-block: 0.6rem }
}

@media (max-width: 56rem) {
  .story { gap: 0; font-size: 0.83rem; line-height: 1.05rem }
  .story h2 { font-size: 1.15rem }
  .echoes > :global(.panel) { gap: 0.25rem; padding: 0.25rem 1rem 0.6rem }
  .bench > :global(.panel) { min-height: 0; gap: 0.15rem; padding: 0.4rem 0.7rem; overflow-y: auto; font-size: 0.8rem; line-height: 1.05rem }
  .bench :global(h3) { font-size: 0.95rem }

  /* Here the advice is above the trace, so its height is fixed to keep that still. */
  .bench > :global(#advice) { height: 7.6rem }
}
