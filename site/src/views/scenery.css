.paint-0 .paint { fill: #3b3552 }
.paint-1 .paint { fill: #1f4a4d }
.paint-2 .paint { fill: #4d3038 }
.paint-3 .paint { fill: #2a4060 }
.paint-4 .paint { fill: #4a422c }
.paint-5 .paint { fill: #2c4837 }

.paper { fill: url(#stripes) }
.paint-1 .paper, .paint-3 .paper { fill: url(#scallops) }
.paint-0 .paper, .paint-2 .paper { fill: url(#trellis) }

.dot { fill: #ffffff70 }
.stars { stroke: #dfe8ff; stroke-width: 2.2; stroke-linecap: round }
.pane { fill: #0d1a33; stroke: #b8a888; stroke-width: 4 }
.bars { stroke: #b8a888; stroke-width: 3; stroke-linecap: round }
.door-number { fill: #d8b25c; font: 700 16px var(--font-heading); text-anchor: middle }
