.toolbar { display: flex; flex-wrap: wrap; align-items: center; gap: 0.5rem 1rem; margin-top: 0.6rem }
.tools { display: flex; gap: 0.4rem }
button { min-height: 2.75rem }
p { flex: 1 1 16rem; margin: 0; font-size: 0.85rem; line-height: 1.35 }

.left {
  min-width: 1.5rem;
  border-radius: 1rem;
  background: var(--edge);
  font-size: 0.8rem;
  font-variant-numeric: tabular-nums;
}

@media (width < 30rem) {
  .tools, button { flex: 1 1 auto; gap: 0.25rem }
  button { padding-inline: 0.3rem }
}
