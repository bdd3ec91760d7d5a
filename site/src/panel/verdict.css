.verdict { display: flex; flex: none; gap: 12px; padding: 16px; max-height: 30dvh; overflow-y: auto }
.sign { display: grid; flex: none; place-items: center; width: 38px; height: 38px; border-radius: 50%; background: var(--standing); color: white; font-size: 18px }
h2 { margin: 0 0 2px; font-size: 17px }
p { margin: 0 }
.shut-out { flex: none; margin: 0 16px 8px; padding: 8px 12px; max-height: 15dvh; overflow-y: auto; border-radius: 8px; background: color-mix(in srgb, var(--alarm) 12%, transparent); font-size: 13px }
