.drawing {
  --lawn: white;
  --asphalt: #e9ebee;
  --concrete: #f3ecd9;
  --curb: #8b919a;
  --sidewalk-edge: var(--ink);
  --brick: #d5d0cb;
  --paint: var(--ink);
  --foreground: var(--ink);
  width: 100%;
  max-height: 440px;
  background: white;
  break-inside: avoid;
}

path { fill: none; stroke: var(--ink); stroke-width: 0.6 }
text, circle { fill: var(--ink) }
.way-out { stroke: #b9bec6; stroke-width: 0.4 }
.way-in { stroke: #8fb4e3; stroke-width: 0.4; stroke-dasharray: 2 1.5 }
.box { fill: #fff3c4 }
.bay text { font-size: 6.4px; font-weight: 800; text-anchor: middle; dominant-baseline: central }
.scale text { font-size: 6px }
