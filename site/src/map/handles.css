.frame { fill: none; stroke: var(--handle); stroke-width: 1.5; stroke-dasharray: 5 4; vector-effect: non-scaling-stroke }
.sketch { fill: none; stroke: var(--front-wheels); stroke-width: 2; stroke-dasharray: 5 4; vector-effect: non-scaling-stroke }
.point { fill: white; stroke: var(--handle); stroke-width: 2; cursor: move }
.point.chosen, .spare, .knob > circle { fill: var(--handle); stroke: white; stroke-width: 1.5 }
.spare { cursor: copy }
.knob { color: white; font-size: 13px; cursor: grab }
.unfinished { fill: #2470f022; stroke-dasharray: none }
.length { fill: var(--ink); stroke: white; stroke-width: 4; stroke-linejoin: round; paint-order: stroke; font-size: 13px; font-weight: 700; text-anchor: middle }
