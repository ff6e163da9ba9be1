@import "stet/look";

@palette { color: #a5cf4f; gray: cool }

:root {
  --font-heading: "Iowan Old Style", "Palatino Linotype", Palatino, Georgia, "Liberation Serif", serif;
  --radius: 10px;
  --night: #0d1a27;
  --panel: #152738;
  --edge: #294259;
  --moss: #a5cf4f;
  --sunlight: #f5d67b;
  --alarm: #ff9a84;
  --ribbon: #dcb0ff;
}

/* The look's grays give way to the blues of deep ice. */
.page.dark {
  --background: var(--night);
  --card: var(--panel);
  --popover: var(--panel);
  --secondary: #1d3349;
  --muted: #1d3349;
  --accent: var(--edge);
  --border: var(--edge);
  --muted-foreground: #a9bfd1;
}

html, body { background: var(--night) }
h1, h2 { font-family: var(--font-heading); font-weight: 500; letter-spacing: 0 }
canvas { display: block; width: 100%; border-radius: var(--radius) }

/* A name is shown as it was typed, with all of its spaces, and breaks if it can't fit a line. */
.page { overflow-wrap: break-word }
.page * { white-space-collapse: preserve }

button[aria-pressed="true"] { box-shadow: inset 0 0 0 2px var(--moss); background: #a5cf4f22 }

/* The page is as wide as it can be with the whole glacier, its tools and its tasks still in the window. */
.page {
  display: grid;
  grid-template-columns: minmax(0, 1fr) 19.5rem;
  gap: 0.6rem 1.1rem;
  max-width: max(62rem, (100dvh - 14.6rem) * 1.504 + 23rem);
  margin: auto;
  padding: 0.7rem 1.2rem;
}

.page > header {
  grid-column: 1 / -1;
  display: flex;
  flex-wrap: wrap;
  align-items: center;
  justify-content: space-between;
  gap: 0.5rem 1rem;
}

h1 { margin: 0; font-size: 1.9rem; color: #e4f2c8 }

[role="tablist"] { margin: 0 0 0.5rem }
[role="tabpanel"] { margin: 0; padding: 0 }

.figures { display: flex; justify-content: space-around; gap: 0.5rem; margin: 0; text-align: center }
.figures > div { display: flex; flex: 1; flex-direction: column-reverse; justify-content: start }
.figures dt { margin: 0; color: var(--muted-foreground); font-size: 0.75rem; font-weight: 400 }
.figures dd { margin: 0; font-size: 1.1rem; font-variant-numeric: tabular-nums; text-wrap: nowrap }

@media (width < 56rem) {
  .page { grid-template-columns: minmax(0, 1fr); padding: 0.6rem }
}
