.track, .trace, .ghost-body, .halo, .arrow path {
  fill: none;
  stroke-linecap: round;
  stroke-linejoin: round;
  vector-effect: non-scaling-stroke;
}

.track { stroke: var(--paint, white); stroke-opacity: 0.16; stroke-width: 1 }
.track.refused { stroke: #c9a4ff; stroke-opacity: 1; stroke-dasharray: 3 5 }

.swept { fill: var(--bus-yellow); opacity: 0.26 }
.overhang { fill: var(--alarm) }
clipPath path { clip-rule: evenodd }
.ghost-body { stroke: var(--bus-yellow); stroke-opacity: 0.5; stroke-width: 1 }

.front { stroke: var(--front-wheels); stroke-width: 2 }
.rear { stroke: var(--rear-wheels); stroke-width: 1.6 }
.tail { stroke: var(--tail); stroke-width: 1.4; stroke-dasharray: 4 4 }
.too-tight { stroke: #ff5a54; stroke-width: 3; stroke-dasharray: 6 7 }

.halo { stroke: #6db0ff; stroke-width: 4 }
.halo.blocker { stroke: #ff5a54; stroke-width: 6 }
.arrow path { stroke: #ff6b66; stroke-width: 3 }
