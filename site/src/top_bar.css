header { display: flex; align-items: center; gap: 6px; padding: 8px 14px; border-bottom: 3px solid var(--bus-yellow) }
h1 { margin: 0 6px 0 2px; font-size: 17px; white-space: nowrap }
.title { flex: 1; overflow: hidden; text-overflow: ellipsis; white-space: nowrap }
