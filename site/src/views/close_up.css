.close-up { padding: 0.8rem 0.9rem; border-radius: var(--radius); background: var(--panel); text-align: center }
.close-up h2 { margin: 0; font-size: 1.6rem }
.close-up h2 small { color: var(--moss); font-size: 1rem; font-style: italic }
p { margin: 0; font-size: 0.85rem }
.ribbon { display: flex; align-items: center; justify-content: center; gap: 0.2rem; margin-top: 0.3rem; color: var(--ribbon) }
.prospect { margin-bottom: 0.6rem; color: var(--sunlight); font-size: 0.95rem }

.lens { position: relative; max-width: 19rem; margin: 0.5rem auto; padding: 1.1rem }
.lens canvas { border-radius: 50% }

.support {
  position: absolute;
  translate: -50% -50%;
  width: 2.3rem;
  height: 2.3rem;
  min-height: 0;
  padding: 0;
  border: 0;
  border-radius: 50%;
  color: #bfe4f5;
  background:
    radial-gradient(closest-side, var(--night) 80%, transparent 84%),
    conic-gradient(currentColor var(--left), var(--edge) 0);
  box-shadow: 0 0 0 3px var(--panel);
  font-size: 0.75rem;
  font-variant-numeric: tabular-nums;
  opacity: 1;
}

.support:hover:enabled { color: white }
.weakest { color: var(--sunlight); font-weight: 700 }

.roll { margin-top: 0.8rem }
.roll h2 { margin: 0 0 0.4rem; font-size: 1.1rem }
.roll div { display: flex; flex-wrap: wrap; gap: 0.3rem }
.roll button { min-height: 1.75rem; padding: 0 0.6rem; border-radius: 1rem; font-size: 0.8rem }
.in-danger { color: var(--alarm) }
