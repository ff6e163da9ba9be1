/* The report lies over the glacier, under falling snow. */
.snow {
  grid-area: 1 / 1;
  z-index: 1;
  display: grid;
  place-items: center;
  padding: 0.6rem;
  border-radius: var(--radius);
  background:
    radial-gradient(circle at 20% 30%, white 2px, transparent 4px) 0 0 / 130px 170px,
    radial-gradient(circle at 70% 60%, white 1.5px, transparent 3px) 0 0 / 83px 110px,
    radial-gradient(circle at 45% 85%, white 1px, transparent 2px) 0 0 / 59px 67px,
    linear-gradient(#31486bb0, #e8f1fad8 45%);
  animation: settle 1.2s, snowfall 9s linear infinite;
}

@keyframes settle { from { opacity: 0 } }
@keyframes snowfall { to { background-position: 130px 510px, -83px 330px, 59px 201px, 0 0 } }
@media (prefers-reduced-motion: reduce) { .snow { animation: none } }

.report {
  display: grid;
  gap: 0.7rem;
  width: min(100%, 36rem);
  padding: 1.1rem clamp(0.6rem, 3vw, 1.6rem);
  border-radius: var(--radius);
  background: var(--panel);
  box-shadow: 0 1rem 3rem #0d1a2770;
  text-align: center;
}

h2 { margin: 0 0 0.3rem; font-size: 1.9rem }
p { margin: 0; color: var(--muted-foreground) }
.totals dd { font-size: 1.9rem; line-height: 1.2 }
.honors dd { color: var(--moss); font-family: var(--font-heading); text-wrap: wrap; overflow-wrap: anywhere }
.ribbons dd { color: var(--ribbon); font: 1.3rem / 1.2 var(--font-heading); white-space: normal }
.ribbons > :nth-child(2) { flex: 1.8 }
.outcomes { margin: 0; padding: 0; border-top: 1px solid var(--edge); list-style: none; font-size: 0.85rem }
.outcomes li { display: flex; flex-wrap: wrap; column-gap: 0.5rem; margin: 0; padding: 0.25rem 0; border-bottom: 1px solid var(--edge) }
.outcome { display: flex; align-items: center; gap: 0.2rem; margin-left: auto; color: var(--muted-foreground) }
.won .outcome { color: var(--ribbon) }
.row { justify-content: center }
