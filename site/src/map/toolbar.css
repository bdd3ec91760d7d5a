/* If a font is too wide for one row, the tools take two. */
.tools { flex-wrap: wrap; justify-content: center }
.tools button[aria-pressed="true"] { background: var(--bus-yellow); color: var(--ink) }
.hint { display: flex; align-items: center; gap: 8px; margin: 0; padding: 3px 10px; border-radius: 6px; background: color-mix(in srgb, var(--background) 82%, transparent); font-size: 13px; text-align: center }
.hint button { pointer-events: auto }

/* This is in em, since a touch screen has larger text. */
@container (max-width: 58.6em) {
  .tools { gap: 0; width: 100% }
  .tools button { flex: auto; flex-direction: column; gap: 1px; min-width: 0; height: auto; padding: 4px 0; font-size: 10px }
  .tools :global(svg) { width: 16px; height: 16px }
  .hint { font-size: 12px }
}
