text { text-anchor: middle; dominant-baseline: central; font-weight: 800; fill: var(--ink) }
.tires { fill: #14161a }
.body { fill: var(--bus-yellow); stroke: #6b4e00; stroke-width: 0.25 }
.roof { fill: #ffe38f }
.glass { fill: #22384c }
.turn circle { fill: var(--standing); stroke: white; stroke-width: 0.6 }
.turn text { fill: white; font-weight: 700 }
.bus, .turn { cursor: var(--part-cursor) }
.empty-bay path { fill: none; stroke: #ffffffb0; stroke-width: 0.45 }
.empty-bay text { fill: #ffffffb0 }
