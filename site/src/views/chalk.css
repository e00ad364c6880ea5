path { fill: none; stroke-linecap: round }
.edge { stroke: #0a111880; stroke-width: 10 }
.line, .cap { stroke: var(--chalk); stroke-width: 5 }
.cap { stroke-width: 7 }
.tee { fill: var(--chalk) }

.length {
  font: 700 17px var(--font-sans);
  text-anchor: middle;
  fill: var(--chalk);
  stroke: #0a1118b0;
  stroke-width: 4;
  paint-order: stroke;
}
