.holds-tool { cursor: crosshair }

/* The glacier can fill a phone's screen, so it only keeps a sideways slide for the stream. */
.holds-water { cursor: grab; touch-action: pan-y pinch-zoom }

.stage { position: relative; display: grid; grid-template-columns: minmax(0, 1fr) }
canvas { grid-area: 1 / 1 }

.keys {
  display: none;
  grid-area: 1 / 1;
  place-self: end center;
  margin: 0.4rem;
  padding: 0.25rem 0.75rem;
  border-radius: 1rem;
  background: #152738e8;
  font-size: 0.85rem;
  pointer-events: none;
}

canvas:focus-visible + .keys { display: block }

/* A name can go anywhere in the picture, so warnings have a strip under it. That keeps its height
   when it's empty, so that nothing moves as they come and go. */
.warnings { display: flex; justify-content: center; gap: 0.3rem; height: 2.4rem; margin-top: 0.3rem }

.warnings > * {
  gap: 0.25rem;
  height: auto;
  min-height: 0;
  padding: 0 0.4rem;
  overflow: hidden;
  border: 0;
  border-radius: var(--radius);
  background: #b92c15;
  color: white;
  font-size: 0.75rem;
  font-variant-numeric: tabular-nums;
  line-height: 1;
  text-wrap: balance;
}

.warnings > button { flex: 0 1 auto; min-width: 0; overflow-wrap: anywhere }
.warnings > span { flex: none; align-content: center; width: 3.75em; text-align: center }

/* A larger window has room for them beside the tabs, where they cost the glacier no height. */
@media (width >= 56rem) and (height >= 30rem) {
  .warnings { position: absolute; inset: auto 0 calc(100% + 0.7rem) 13.5rem; justify-content: end; margin: 0 }
}

@media (width >= 75rem) and (height >= 47rem) {
  .warnings > * { font-size: 0.85rem }
}

.welcome {
  position: absolute;
  inset: 0.9rem 0.9rem auto;
  display: flex;
  flex-wrap: wrap;
  align-items: center;
  gap: 0.6rem 1.2rem;
  max-width: 42rem;
  margin: auto;
  padding: 0.8rem 1.1rem;
  border-radius: var(--radius);
  background: #152738e8;
}

.welcome p { flex: 1 1 18rem; margin: 0; font: 1.05rem / 1.3 var(--font-heading) }

@media (width < 40rem) {
  .welcome { position: static; margin-top: 0.6rem }
}
