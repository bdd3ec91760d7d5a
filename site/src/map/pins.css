.stalk :is(path, circle) { fill: none; stroke: var(--alarm); stroke-width: 1.5 }
.callout rect { fill: #c9211c }
.callout text { fill: white; font-size: 12px; font-weight: 600; text-anchor: middle; dominant-baseline: central }
