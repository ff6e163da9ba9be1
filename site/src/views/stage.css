.holds-tool { cursor: crosshair }

/* With any other tool, a finger that slides over the glacier scrolls the page. */
.holds-water { cursor: grab; touch-action: none }

.stage { position: relative; display: grid; grid-template-columns: minmax(0, 1fr) }
canvas { grid-area: 1 / 1 }

.warnings {
  position: absolute;
  inset: 0.6rem 0.6rem auto;
  display: flex;
  flex-wrap: wrap;
  justify-content: center;
  gap: 0.3rem;
}

.warnings > * {
  min-height: 0;
  padding: 0.25rem 0.75rem;
  border: 0;
  border-radius: 1rem;
  background: #b92c15;
  color: white;
  font-size: 0.85rem;
  font-variant-numeric: tabular-nums;
}

/* A phone's sky has room for one warning. The red names show the rest. */
@media (width < 40rem) {
  .warnings > :not(:first-child) { display: none }
}
