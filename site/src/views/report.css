/* The report lies over the glacier, under falling snow. */
.snow {
  grid-area: 1 / 1;
  z-index: 1;
  display: grid;
  place-items: center;
  padding: 0.6rem;
  border-radius: var(--radius);
  background:
    radial-gradient(circle at 20% 30%, white 2px, transparent 4px) 0 0 / 130px 170px,
    radial-gradient(circle at 70% 60%, white 1.5px, transparent 3px) 0 0 / 83px 110px,
    radial-gradient(circle at 45% 85%, white 1px, transparent 2px) 0 0 / 59px 67px,
    linear-gradient(#31486bb0, #e8f1fad8 45%);
  animation: settle 1.2s, snowfall 9s linear infinite;
}

@keyframes settle { from { opacity: 0 } }
@keyframes snowfall { to { background-position: 130px 510px, -83px 330px, 59px 201px, 0 0 } }
@media (prefers-reduced-motion: reduce) { .snow { animation: none } }

.report {
  display: grid;
  gap: 1.1rem;
  width: min(100%, 31rem);
  padding: 1.4rem clamp(0.6rem, 3vw, 1.6rem);
  border-radius: var(--radius);
  background: var(--panel);
  box-shadow: 0 1rem 3rem #0d1a2770;
  text-align: center;
}

h2 { margin: 0 0 0.3rem; font-size: 1.9rem }
p { margin: 0; color: var(--muted-foreground) }
.totals dd { font-size: 1.9rem; line-height: 1.2 }
.honors dd { color: var(--moss); font-family: var(--font-heading) }
.row { justify-content: center }
