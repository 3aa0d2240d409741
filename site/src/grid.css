.frame { border: 2px solid var(--foreground); box-shadow: 4px 4px 0 var(--border) }
svg { display: block; width: 100%; background: var(--paper); cursor: crosshair; touch-action: none; user-select: none }
.ink { fill: var(--ink); shape-rendering: crispEdges }
.lines { stroke: #8885; stroke-width: 1px; vector-effect: non-scaling-stroke; shape-rendering: crispEdges }
.changed { fill: var(--marker) }
.cursor { fill: none; stroke-width: 3px; vector-effect: non-scaling-stroke }
svg:focus-visible .cursor { stroke: var(--marker) }

@media (hover: hover) {
  svg:hover .cursor { stroke: var(--marker) }
}
