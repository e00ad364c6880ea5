svg { width: 100%; border-radius: 8px; background: var(--ink); cursor: crosshair; touch-action: pan-y pinch-zoom; user-select: none }

text { font-size: 13px; text-anchor: middle; fill: #8fa3b3 }
.unit { text-anchor: start }
.meters { fill: var(--cream); font-weight: 700 }
.level { fill: var(--copper); stroke: var(--ink); stroke-width: 3; paint-order: stroke }
.invitation { font: italic 20px var(--font-heading); fill: var(--cream) }

.rule { stroke: #ffffff0e }
.axis { stroke: #ffffff30 }
.playhead { stroke: var(--cream); stroke-width: 1.5 }
.inspected { fill: #ffffff18 }

.wall { fill: #f5a25d99; stroke: var(--copper); stroke-width: 1.5; stroke-linejoin: round }
.drawing { fill: none; stroke: var(--chalk); stroke-width: 2; stroke-linejoin: round }
.difference { fill: #ff8b9420; stroke: #ff8b9490 }

svg.miniature { display: block; height: 2rem; border-radius: 0; background: none; cursor: inherit; touch-action: auto }
.miniature path { stroke-width: 1.1; vector-effect: non-scaling-stroke }
