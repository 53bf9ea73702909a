.bays { display: grid; grid-template-columns: repeat(3, minmax(0, 1fr)); gap: 0.5rem; order: 2; }

section {
  display: grid;
  gap: 0.15rem;
  align-content: start;
  padding: 0.5rem 0.65rem;
  border: 1px solid var(--dusk-edge);
  border-radius: var(--radius);
  background: var(--dusk);
  color: var(--parchment);
  container-type: inline-size;
}

.heading, .weather { display: flex; gap: 0.35rem; align-items: center; white-space: nowrap; }

h2 {
  margin-inline-end: auto;
  color: var(--gold);
  font-size: 0.78rem;
  letter-spacing: 0.08em;
  text-transform: uppercase;
}

.cloud { color: var(--moonlight); font-size: 0.88rem; }
.hardship, .alarming { color: var(--alarm); }
.levers { display: grid; grid-template-columns: 5fr 6fr; gap: 0.35rem; margin: 0.2rem 0; }

button {
  gap: 0.3rem;
  padding-inline: 0.2rem;
  border: 1px solid var(--iron-edge);
  background: var(--iron);
  color: var(--parchment);
  font-size: 0.95rem;
  white-space: nowrap;
}

button:enabled:hover { border-color: var(--gold); }
.vent[aria-pressed="true"] { background: var(--open-air); color: var(--night); }
.stoke[aria-pressed="true"] { background: var(--ember); color: var(--night); box-shadow: 0 0 14px #ff8a3c77; }

.standing {
  display: grid;
  grid-template-columns: 5.4rem 1fr 0.8rem 1.5rem;
  gap: 0.3rem;
  align-items: center;
  font-size: 0.95rem;
}

.standing :global(svg) { width: 0.8rem; }
.loyalty { text-align: end; }
.gauge { overflow: hidden; height: 0.5rem; border-radius: 1rem; background: var(--night); }
.gauge span { display: block; height: 100%; filter: brightness(1.35); transition: width 0.7s; }

@container (max-width: 14.5rem) {
  .weather, button { font-size: 0.85rem; }
  .cloud span { display: block; }
  .levers :global(svg), .weather :global(svg) { display: none; }
}

@media (max-width: 42rem) {
  .bays { grid-template-columns: minmax(0, 1fr); }
}
