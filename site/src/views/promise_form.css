.part {
  display: flex;
  flex-wrap: wrap;
  gap: 0.25rem;
  align-items: center;
  padding-top: 0.4rem;
  border-top: 1px solid var(--parchment-edge);
}

.rubric { margin-inline-end: auto; padding-inline-end: 0.5rem; }
.deeds, .days { display: grid; gap: 0.25rem; align-items: center; width: 100%; }
.deeds { grid-template-columns: repeat(12, minmax(0, 1fr)); }
.deeds .choice { grid-column: span 4; }
.deeds .lever { grid-column: span 3; font-size: 0.82rem; }
.days { grid-template-columns: 3.8rem repeat(6, minmax(0, 1fr)); }
select { flex: 1; width: 0; min-height: 2rem; padding-block: 0; font-size: 0.95rem; }

.choice {
  position: relative;
  gap: 0.3rem;
  min-width: 0;
  min-height: 1.85rem;
  padding: 0;
  border: 1px solid var(--parchment-edge);
  background: var(--parchment-light);
  font-size: 0.92rem;
  white-space: nowrap;
}

.timing { padding-inline: 0.7rem; }
.choice:enabled:hover { border-color: var(--ink); }
.choice:disabled { opacity: 0.3; }
.choice[aria-pressed="true"] { border-color: var(--dusk); background: var(--dusk); color: var(--gold); }

.asked::after {
  content: "★" / "";
  position: absolute;
  inset: -0.55rem -0.2rem auto auto;
  color: var(--wax);
  font-size: 0.95rem;
  text-shadow: 0 0 2px #fff, 0 0 2px #fff;
}

.asked[aria-pressed="true"]::after { color: var(--gold); text-shadow: 0 0 2px #000; }

.draft {
  display: grid;
  gap: 0.25rem;
  align-content: center;
  min-height: 4rem;
  padding: 0.5rem 0.7rem;
  border: 1px dashed var(--faded-ink);
  border-radius: var(--radius);
  background: var(--parchment-light);
}

.problem { text-align: center; }
.stakes, .caution { font-size: 0.9rem; }
.stakes b { color: var(--moss); }
.caution { color: var(--wax); }
.under-plan { display: flex; gap: 0.35rem; font-size: 0.9rem; font-style: italic; }
.under-plan :global(svg) { flex: none; margin-top: 0.15em; }
.answers { display: grid; grid-template-columns: 1fr auto; gap: 0.5rem; }

@media (pointer: coarse) {
  .choice { min-height: 2.4rem; }
}
