.pipe-end, .valve { cursor: pointer }
text { font: 700 18px var(--font-sans); text-anchor: middle; fill: var(--cream) }
.shadow { fill: #00000060 }

.flange { fill: #d98a4b; stroke: #ffd0a0; stroke-width: 1.5 }
.bolts { stroke: #6d3a17; stroke-width: 3.5; stroke-linecap: round }
.mouth { fill: #1c100a; stroke: #8f4f22; stroke-width: 2 }
.knocked .mouth { fill: var(--cream) }
.knocked text { fill: var(--ink) }

.valve { color: var(--right) }
.wheel { fill: none; stroke: currentColor; stroke-width: 4.5; stroke-linecap: round; transition: rotate 0.4s }
.hub { fill: currentColor }
.valve text { fill: var(--ink); font-size: 17px }
.shut { color: var(--wrong) }
.shut .wheel { rotate: 135deg }
.valve .tag { fill: currentColor; font-size: 14px; stroke: var(--ink); stroke-width: 4; paint-order: stroke }
