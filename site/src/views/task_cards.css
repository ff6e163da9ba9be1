.tasks { display: grid; grid-template-columns: repeat(auto-fit, minmax(13rem, 1fr)); gap: 0.3rem 0.4rem; margin-top: 0.5rem }
p { margin: 0; font-size: 0.85rem }

.task {
  display: grid;
  grid-template-columns: minmax(0, 1fr);
  align-content: start;
  gap: 0.15rem;
  height: auto;
  min-height: 3.5rem;
  padding: 0.35rem 0.6rem;
  font-size: 0.8rem;
  font-weight: 400;
  line-height: 1.3;
}

.line { display: flex; flex-wrap: wrap; align-items: center; justify-content: space-between; column-gap: 0.5rem }
strong { display: flex; align-items: center; gap: 0.2rem; color: var(--ribbon); font-size: 0.9rem }
progress { width: 100%; height: 4px }
.met { box-shadow: inset 0 0 0 2px var(--ribbon) }
.mouse_lost .number { color: var(--alarm) }
