.planner {
  display: grid;
  grid-template: repeat(5, minmax(1.65rem, auto)) / 5.4rem;
  grid-auto-columns: minmax(3.3rem, auto);
  grid-auto-flow: column;
  order: 2;
  overflow-x: auto;
  border: 1px solid var(--dusk-edge);
  border-radius: var(--radius);
  background: var(--dusk);
  color: var(--moonlight);
  font-size: 0.85rem;
}

.leaf { display: grid; grid-row: span 5; grid-template-rows: subgrid; border-inline-start: 1px solid #ffffff0f; }
.leaf > * { display: flex; gap: 2px; align-items: center; justify-content: center; }
.leaf > * + * { border-top: 1px solid #ffffff0f; }
.legend > * { justify-content: start; padding-inline-start: 0.6rem; }
.legend b, .today b { color: var(--gold); }
.today { background: #ffffff12; }
.opens-season { border-color: #6d6196; }
.slot { flex-wrap: wrap; align-content: center; padding: 2px; }
.clashing { background: repeating-linear-gradient(135deg, #c8423c 0 5px, #7a2426 5px 10px); }
.wind { color: #b5e0e6; font-style: italic; }

.mark { padding: 0 0.25rem; border: 1.5px solid; border-radius: 1rem; background: currentColor; cursor: help; }
.mark span { display: flex; gap: 2px; align-items: center; color: #fff; font-weight: 700; }
.mark.waiting { border-style: dashed; background: var(--night); }
