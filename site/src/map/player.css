.player { flex: 1; gap: 10px; min-width: 0 }
input { flex: 1; min-width: 0 }
.clock { font-variant-numeric: tabular-nums; white-space: nowrap }
