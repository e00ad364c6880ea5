svg { width: 100%; border-radius: 12px; cursor: crosshair; touch-action: pinch-zoom; user-select: none; -webkit-user-select: none }

/* A finger on the wall draws, so there's a strip on each side to scroll by. It's 40px, and 16px more
   because a browser hands the wall the touches that just miss it. In a narrower window the wall is
   too short to fill it, and a wider one has another column. */
@media (450px < width <= 56rem) {
  svg { max-width: calc(100vw - 2 * 56px); margin-inline: auto }
}

.cursor { display: none; fill: none; stroke: white; stroke-width: 2.5 }
svg:focus-visible .cursor { display: inline }

.marker { fill: none; stroke: white; stroke-width: 3; stroke-dasharray: 7 4 }
.marker.wrong { stroke: var(--wrong) }
.crooked, .loose { stroke: var(--wrong); stroke-width: 5; stroke-linecap: round }

.sawing :global(.dot) { fill: var(--brass); stroke: #f0c56550; stroke-width: 12 }
.hint { stroke: var(--copper); stroke-width: 20; stroke-linecap: round; opacity: 0.5 }
.old-chalk { stroke: var(--chalk); stroke-width: 3; stroke-linecap: round; stroke-dasharray: 3 7 }

/* The mark is scrolled into view, with room under it for the question about the cut. */
.aim { stroke: var(--brass); stroke-width: 8; stroke-linecap: round; scroll-margin-block: 1rem 14rem }

.beckon { fill: none; stroke: var(--copper); stroke-width: 2.5; animation: beckon 1.8s ease-out infinite }

@keyframes beckon { to { scale: 1.8; opacity: 0 } }

@media (prefers-reduced-motion: reduce) {
  .beckon { animation: none }
}
