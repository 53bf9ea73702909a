.planner {
  order: 4;
  border: 1px solid var(--dusk-edge);
  border-radius: var(--radius);
  background: var(--dusk);
  color: var(--moonlight);
  font-size: 0.85rem;
  --ruling: 1px solid #ffffff14;
}

header { display: flex; flex-wrap: wrap; gap: 0.4rem 1rem; align-items: center; padding: 0.5rem 0.6rem; }
.premise { flex: 1 1 18rem; }
.premise :global(svg) { display: inline; vertical-align: -0.15em; }
button { border: 1px solid var(--iron-edge); background: var(--iron); color: var(--parchment); }
button:enabled:hover { border-color: var(--gold); }

.leaves, .leaf { display: grid; }
.leaf > * { display: flex; gap: 2px; align-items: center; justify-content: center; }
.legend { position: sticky; z-index: 1; background: var(--dusk); }
.premise b, .legend b, .today > b { color: var(--gold); }
.today { background: #ffffff12; }
.leaf > .slot { flex-direction: column; align-items: stretch; justify-content: start; padding: 3px; }
.marks { display: flex; flex-wrap: wrap; gap: 2px; justify-content: center; padding-block: 1px; border-radius: 3px; }
.clashing .marks { background: repeating-linear-gradient(135deg, #c8423c 0 5px, #7a2426 5px 10px); }
.jottings:not(:empty) { padding: 3px 1px; }
.wind { color: var(--open-air); font-style: italic; }

.mark { padding: 0 0.25rem; border: 1.5px solid; border-radius: 1rem; background: currentColor; cursor: help; }
.mark span { display: flex; gap: 2px; align-items: center; color: #fff; font-weight: 700; }
.mark.waiting { border-style: dashed; background: var(--night); }

/* A column for each day. */
@media (width > 50rem) {
  .leaves {
    grid-template: repeat(7, minmax(1.65rem, auto)) / 4.6rem;
    grid-auto-columns: minmax(3.2rem, 1fr);
    grid-auto-flow: column;
    overflow-x: auto;
    scroll-padding-inline-start: 4.6rem;
  }

  .leaf { grid-row: 1 / -1; grid-template: subgrid / minmax(0, 1fr); border-inline-start: var(--ruling); }
  .leaf > * { border-top: var(--ruling); }
  .margin-key { display: none; }
  .legend { inset-inline-start: 0; border: none; }
  .legend > * { justify-content: start; padding-inline-start: 0.6rem; }
  .leaf > .jottings { flex-direction: column; align-items: stretch; justify-content: start; }
  .opens-season { border-color: var(--iron-edge); }
}

/* A row for each day, with the bays side by side as they are in the hall. */
@media (width <= 50rem) {
  .leaf { grid-template: auto auto 1fr / 3.9rem repeat(3, minmax(0, 1fr)); border-top: var(--ruling); }
  .leaf > b { padding-block: 0.2rem; }
  .slot { grid-row: span 3; border-inline-start: var(--ruling); }
  .nightly { align-self: start; }
  .leaf > .jottings { flex-wrap: wrap; grid-column: 2 / -1; }
  .legend { top: var(--pinned-height, 0); box-shadow: 0 1px var(--dusk-edge); }
  .legend > .nightly { display: none; }
  .opens-season { border-color: var(--iron-edge); }
}

@media (pointer: coarse) {
  .keys { display: none; }
}
