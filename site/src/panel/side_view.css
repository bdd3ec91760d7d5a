svg { width: 100%; max-height: 110px }
.body { fill: var(--bus-yellow) }
.glass { fill: #22384c }
.rails { stroke: var(--ink); stroke-width: 0.25 }
circle { fill: #c9ccd1; stroke: light-dark(var(--ink), #555b64); stroke-width: 1 }
.dimension { fill: none; stroke: var(--muted-foreground); stroke-width: 0.15 }
text { fill: var(--muted-foreground); font-size: 1.9px; text-anchor: middle }
