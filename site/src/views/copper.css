.bare-wall, .copper { animation: uncover 0.9s both }
.hole { fill: #05080b; stroke: #d9cdb4; stroke-width: 4; stroke-linejoin: round }

.copper path { stroke-linecap: round }
.edge { stroke: #5c2c12; stroke-width: 17 }
.body { stroke: #cf7a3d; stroke-width: 13 }
.shine { stroke: #ffc896; stroke-width: 3 }
.solder { fill: #cdd3d8; stroke: #5d666e }
.cap { fill: var(--brass); stroke: #7d5c15; stroke-width: 2 }

/* Sparks fly from a cap that's found, and water from a pipe that's cut. */
.spray {
  fill: none;
  stroke: var(--brass);
  stroke-width: 4;
  stroke-linecap: round;
  stroke-dasharray: 2 16;
  opacity: 0;
  animation: spray 0.5s linear 5;
}

.spray.water { stroke: #62bfff; opacity: 1; animation-iteration-count: 10 }

@keyframes uncover { from { opacity: 0 } }
@keyframes spray { from { opacity: 1; stroke-dashoffset: 36 } to { opacity: 1 } }

@media (prefers-reduced-motion: reduce) {
  .spray { animation: none }
}
