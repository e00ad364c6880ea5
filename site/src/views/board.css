svg { width: 100%; border-radius: 12px; cursor: crosshair; touch-action: none; user-select: none; -webkit-user-select: none }

.cursor { display: none; fill: none; stroke: white; stroke-width: 2.5 }
svg:focus-visible .cursor { display: inline }
