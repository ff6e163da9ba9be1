.controls { display: flex; align-items: center; gap: 0.8rem; margin-top: 0.6rem }
output { flex: 0 0 6.2rem; font-variant-numeric: tabular-nums }
input { flex: 1; min-width: 0 }
