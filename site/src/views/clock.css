.almanac { display: flex; align-items: center; gap: 0.7rem; line-height: 1.25 }
.almanac :global(svg) { flex: none; width: 1.75rem; height: 1.75rem; color: var(--sunlight) }
.calendar { display: flex; align-items: center; gap: 3px }
.calendar strong { min-width: 8.6rem; font-variant-numeric: tabular-nums }
progress { width: 1.5rem; height: 5px }
.play { min-width: 6rem }
