.tools button[aria-pressed="true"] { background: var(--bus-yellow); color: var(--ink) }
.hint { display: flex; align-items: center; gap: 8px; margin: 0; padding: 3px 10px; border-radius: 6px; background: color-mix(in srgb, var(--background) 82%, transparent); font-size: 13px; text-align: center }
.hint button { pointer-events: auto }
