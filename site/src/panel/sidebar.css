aside { display: flex; flex-direction: column; min-height: 0; border-inline-start: 1px solid var(--border) }
.tabs { flex: none; margin: 0; padding-inline: 16px }
.content { flex: 1; margin: 0; padding: 16px; overflow-y: auto }
.legs { flex: none; align-self: stretch; width: auto; margin: 12px 16px 0 }
.legs button { flex: 1 }
