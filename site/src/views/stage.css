.holds-tool { cursor: crosshair }

/* With any other tool, a finger that slides over the glacier scrolls the page. */
.holds-water { cursor: grab; touch-action: none }

.stage { position: relative; display: grid; grid-template-columns: minmax(0, 1fr) }
canvas { grid-area: 1 / 1 }

.keys {
  display: none;
  grid-area: 1 / 1;
  place-self: end center;
  margin: 0.4rem;
  padding: 0.25rem 0.75rem;
  border-radius: 1rem;
  background: #152738e8;
  font-size: 0.85rem;
  pointer-events: none;
}

canvas:focus-visible + .keys { display: block }

.warnings {
  position: absolute;
  inset: 0.6rem 0.6rem auto;
  display: flex;
  flex-wrap: wrap;
  justify-content: center;
  gap: 0.3rem;
}

.warnings > * {
  min-height: 0;
  padding: 0.25rem 0.75rem;
  border: 0;
  border-radius: 1rem;
  background: #b92c15;
  color: white;
  font-size: 0.85rem;
  font-variant-numeric: tabular-nums;
}

.welcome {
  position: absolute;
  inset: 0.9rem 0.9rem auto;
  display: flex;
  flex-wrap: wrap;
  align-items: center;
  gap: 0.6rem 1.2rem;
  max-width: 42rem;
  margin: auto;
  padding: 0.8rem 1.1rem;
  border-radius: var(--radius);
  background: #152738e8;
}

.welcome p { flex: 1 1 18rem; margin: 0; font: 1.05rem / 1.3 var(--font-heading) }

/* A phone's sky has room for one warning. The red names show the rest. */
@media (width < 40rem) {
  .warnings > :not(:first-child) { display: none }
  .welcome { position: static; margin-top: 0.6rem }
}
