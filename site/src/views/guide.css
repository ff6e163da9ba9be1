.guide { width: min(56rem, 100vw - 1.5rem); max-width: none }
header { display: flex; align-items: center; justify-content: space-between; gap: 1rem }
h2 { margin: 0; font-size: 1.7rem }
h3 { margin: 0 0 0.5rem; color: var(--moss); font-size: 1rem }
p { margin: 0 0 0.7rem }
.chapters { display: flex; flex-wrap: wrap; gap: 0.8rem 1.8rem }
section { flex: 1 1 16rem }
section:last-child { flex-basis: 9rem }
