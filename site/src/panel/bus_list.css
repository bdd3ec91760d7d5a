.bus-list { margin: -8px; padding: 0; list-style: none }
li { margin: 0 }

.bus-row { display: flex; justify-content: start; align-items: start; gap: 12px; width: 100%; padding: 7px 12px; border-radius: 8px; text-align: start; white-space: normal }
.turn { display: grid; flex: none; place-items: center; width: 26px; height: 26px; margin-top: 5px; border-radius: 50%; background: var(--standing); color: white; font-size: 13px; font-weight: 700 }
.about { display: grid }
small { margin-inline-start: 4px; color: var(--muted-foreground) }
.state { color: var(--muted-foreground); font-size: 13px }
.hazard { display: flex; align-items: center; gap: 5px; font-size: 13px }
.bus-row:hover { background: var(--muted) }
.bus-row[aria-pressed="true"] { background: color-mix(in srgb, var(--bus-yellow) 20%, transparent) }
