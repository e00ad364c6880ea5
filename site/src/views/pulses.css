.ripple { fill: none; stroke: var(--cream); stroke-width: 3 }
.pulse { fill: #fffbe8; stroke: #ffe9a860; stroke-width: 9; paint-order: stroke }
.dip { fill: var(--ink); stroke: #fffbe8; stroke-width: 5 }
