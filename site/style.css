@import "stet/look";

@palette { color: #f5b301; gray: neutral; buttons: ink }

:root {
  --font-size: 14px;
  --lawn: light-dark(#cfe2b8, #25382a);
  --asphalt: light-dark(#4d5560, #363c45);
  --concrete: light-dark(#f0eadb, #77746b);
  --curb: light-dark(#fffdf6, #9b988d);
  --brick: light-dark(#b9614a, #7e4232);
  --bus-yellow: #ffc21a;
  --ink: #1f2328;
  --front-wheels: #ffffff;
  --rear-wheels: #4fd8ff;
  --tail: #ff8ad8;
  --alarm: #e5322d;
  --handle: #2470f0;
}

/* A bus's standing has the same color on the map and in the lists. */
[data-standing="free"] { --standing: #11833f }
[data-standing="waiting"] { --standing: #27364d }
[data-standing="in_circle"] { --standing: #d0231e }
[data-standing="refused"] { --standing: #8a3ffc }

.planner {
  display: grid;
  grid-template: auto minmax(0, 1fr) / minmax(0, 1fr);
  height: 100dvh;
}

.planner > main { display: grid; grid-template: minmax(0, 1fr) / minmax(0, 1fr) 350px }

.lead { margin: 0 0 12px }
.blocking td.wrap { min-width: 0 }

/* Controls float over the map, which can still be dragged in the gaps between them. */
.workspace { container-type: inline-size; position: relative; overflow: hidden }
.overlay { position: absolute; z-index: 1; inset-inline: 10px; display: grid; justify-items: center; gap: 6px; pointer-events: none }
.overlay.top { top: 10px }
.overlay.bottom { bottom: 10px }

.details { --gap: 12px }
.details h3 { margin: 0; font-size: 17px }
.details h3:not(:first-child) { margin-top: 14px }
.details h3 small { display: inline; font-size: 13px; font-weight: 400 }
.report { display: grid; gap: 2px; padding: 9px 12px; border-radius: 8px; background: color-mix(in srgb, var(--standing) 11%, transparent); font-size: 13px }
.details .row { --gap: 6px }
.fields { display: grid; grid-template-columns: repeat(3, minmax(0, 1fr)); gap: 8px }
.fields label { gap: 3px; font-size: 13px }
.fields .double { grid-column: span 2 }

.tray { display: flex; align-items: center; gap: 2px; padding: 4px; border-radius: 11px; background: var(--background); box-shadow: 0 1px 6px #0003; pointer-events: auto }
.trays { display: flex; justify-content: space-between; gap: 6px; width: 100% }

@media screen and (max-width: 860px) {
  .planner { height: auto }
  .planner > main { grid-template: max(62dvh, 380px) auto / minmax(0, 1fr) }
}

@media print {
  .planner > main { display: none }
}
