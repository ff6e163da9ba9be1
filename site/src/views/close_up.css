.close-up { padding: 0.8rem 0.9rem; border-radius: var(--radius); background: var(--panel); text-align: center }
.close-up h2 { margin: 0; font-size: 1.6rem }
.close-up h2 small { color: var(--moss); font-size: 1rem; font-style: italic }
p { margin: 0; font-size: 0.85rem }
.ribbon { display: flex; align-items: center; justify-content: center; gap: 0.2rem; margin-top: 0.3rem; color: var(--ribbon) }
.prospect, .advice { font-size: 0.95rem }
.advice { color: var(--moss) }
.figures { margin-top: 0.6rem }

.lens { position: relative; max-width: 19rem; margin: 0.5rem auto; padding: 1.1rem }
.lens canvas { border-radius: 50% }

.support {
  position: absolute;
  translate: -50% -50%;
  width: 2.3rem;
  height: 2.3rem;
  min-height: 0;
  padding: 0;
  border: 0;
  border-radius: 50%;
  color: #bfe4f5;
  background:
    radial-gradient(closest-side, var(--night) 80%, transparent 84%),
    conic-gradient(currentColor var(--left), var(--edge) 0);
  box-shadow: 0 0 0 3px var(--panel);
  font-size: 0.75rem;
  font-variant-numeric: tabular-nums;
  opacity: 1;
}

.support:hover:enabled { color: white }
.weakest { color: var(--sunlight); font-weight: 700 }
.advised { box-shadow: 0 0 0 2px var(--panel), 0 0 0 6px var(--moss), 0 0 0 8px var(--panel) }

.legend { margin: 0.6rem 0 0; padding: 0.5rem 0 0; border-top: 1px solid var(--edge); list-style: none }
.legend li { display: flex; gap: 0.5rem; margin: 0.15rem 0 0; color: var(--muted-foreground); font-size: 0.75rem; line-height: 1.3; text-align: left }
.mark { flex: none; width: 0.7rem; height: 0.7rem; margin: 0.15rem; border: 2px solid #bfe4f5; border-radius: 50% }
.gold { border-color: var(--sunlight) }
.ringed { box-shadow: 0 0 0 1px var(--panel), 0 0 0 3px var(--moss) }

.roll { margin-top: 0.8rem }
.roll h2 { margin: 0 0 0.4rem; font-size: 1.1rem }
.roll div { display: flex; flex-wrap: wrap; gap: 0.3rem }
.roll button { min-height: 1.75rem; padding: 0 0.6rem; border-radius: 1rem; font-size: 0.8rem }
.in-danger { color: var(--alarm) }
