.notebook { display: flex; flex-wrap: wrap; align-items: start; gap: 1rem }
.census, .journal { max-height: calc(100dvh - 8.5rem); overflow: auto }
.census { flex: 5 1 38.5rem; min-width: 0; margin: 0; border-radius: var(--radius); background: var(--panel) }
.census :global(:is(th, td)) { padding-inline: 0.25rem; background: var(--panel) }

/* A name that's wider than its column goes on to another line. */
.name { display: block; height: auto; text-align: left; text-wrap: wrap; overflow-wrap: anywhere }

.journal {
  flex: 1 1 13rem;
  padding: 0.9rem 1.1rem;
  border-radius: var(--radius);
  background: #f4ecd8;
  color: #3b3225;
  font: 1rem / 1.35 var(--font-heading);
}

h2 { margin: 0 0 0.4rem; font-size: 1.5rem; font-style: italic }
ol { margin: 0; padding: 0; list-style: none }
li { padding: 0.5rem 0; border-top: 1px solid #dccfae }
li small { display: block; color: #6d6049; font-style: italic }
.loss { color: #a12d16 }
.ribbon { color: #6a2c9c }
