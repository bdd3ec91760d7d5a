.curb { fill: none; stroke: var(--curb); stroke-width: 1.6; stroke-linejoin: round }

/* As in the rules, a shape has a hole wherever it overlaps itself. */
.surface { fill-rule: evenodd }
.driveway { fill: var(--asphalt) }
.lawn { fill: var(--lawn); stroke: var(--curb); stroke-width: 0.7 }
.sidewalk { fill: var(--concrete); stroke: var(--sidewalk-edge, var(--concrete)); stroke-width: 0.2 }
.building { fill: var(--brick); stroke: color-mix(in srgb, var(--brick), black 25%); stroke-width: 0.8 }

text { text-anchor: middle; dominant-baseline: central }

.exit circle { fill: #2fbf6a40; stroke: #35c873; stroke-width: 0.7; stroke-dasharray: 2.5 1.7 }
.exit text { fill: var(--paint, white); font-size: 7px; font-weight: 800; letter-spacing: 0.6px }

.entrance circle { fill: #3d9bff40; stroke: #5aaaff; stroke-width: 0.7; stroke-dasharray: 2.5 1.7 }
.entrance text { fill: var(--paint, white); font-size: 5px; font-weight: 800; letter-spacing: 0.2px }

.mark :is(circle, path) { fill: none; stroke: var(--foreground); stroke-width: 0.5 }
.mark text { fill: var(--foreground); font-size: 5px; opacity: 0.75 }
