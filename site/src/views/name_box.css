.name-box { display: block; margin: 0.5rem 0 0 }

/* It's all on one line, so that the list of mice below still fits a laptop's window. */
.entry { display: flex; align-items: center; gap: 0.35rem }
label { flex: none; font-size: 0.8rem }
input { flex: 1; min-width: 0; padding-inline: 0.45rem }

p { margin: 0.2rem 0 0; font-size: 0.85rem; line-height: 1.3 }
.promise { color: var(--moss) }
.refusal { color: var(--alarm) }
