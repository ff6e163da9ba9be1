.holds-tool { cursor: crosshair }

/* The glacier can fill a phone's screen, so it only keeps a sideways slide for the stream. */
.holds-water { cursor: grab; touch-action: pan-y pinch-zoom }

.stage { position: relative; display: grid; grid-template-columns: minmax(0, 1fr) }
canvas { grid-area: 1 / 1 }

.keys {
  display: none;
  grid-area: 1 / 1;
  place-self: end center;
  margin: 0.4rem;
  padding: 0.25rem 0.75rem;
  border-radius: 1rem;
  background: #152738e8;
  font-size: 0.85rem;
  pointer-events: none;
}

canvas:focus-visible + .keys { display: block }

.warnings {
  position: absolute;
  inset: 0.6rem 0.6rem auto;
  display: flex;
  flex-wrap: wrap;
  justify-content: center;
  gap: 0.3rem;
}

.warnings > * {
  min-height: 0;
  padding: 0.25rem 0.75rem;
  border: 0;
  border-radius: 1rem;
  background: #b92c15;
  color: white;
  font-size: 0.85rem;
  font-variant-numeric: tabular-nums;
}

.welcome {
  position: absolute;
  inset: 0.9rem 0.9rem auto;
  display: flex;
  flex-wrap: wrap;
  align-items: center;
  gap: 0.6rem 1.2rem;
  max-width: 42rem;
  margin: auto;
  padding: 0.8rem 1.1rem;
  border-radius: var(--radius);
  background: #152738e8;
}

.welcome p { flex: 1 1 18rem; margin: 0; font: 1.05rem / 1.3 var(--font-heading) }

/* A phone's sky is too low for warnings, whichever way it's held. They have a strip under the ice,
   which keeps its height when it's empty, so that nothing moves as they come and go. */
@media (width < 56rem), (height < 30rem) {
  .warnings { position: static; flex-wrap: nowrap; height: 2.4rem; margin-top: 0.3rem }

  .warnings > * {
    gap: 0.25rem;
    height: auto;
    padding: 0 0.4rem;
    border-radius: var(--radius);
    font-size: 0.75rem;
    line-height: 1;
    text-wrap: wrap;
  }

  .warnings > button { flex: 0 1 auto; min-width: 0; overflow-wrap: anywhere }
  .warnings > span { flex: none; align-content: center; width: 2.8rem; text-align: center }
}

@media (width < 40rem) {
  .welcome { position: static; margin-top: 0.6rem }
}
