.welcome { padding: 0 0.3rem; color: var(--parchment); }
.welcome b { color: var(--gold); }
.handbook { width: min(54rem, 100vw - 1.5rem); max-width: none; }
header { display: flex; gap: 1rem; align-items: center; justify-content: space-between; }
h2 { font-size: 1.5rem; }

.pages {
  display: grid;
  grid-template-columns: repeat(auto-fit, minmax(min(19rem, 100%), 1fr));
  gap: 0 2rem;
}

section { display: grid; gap: 0.45rem; align-content: start; }
.across { grid-column: 1 / -1; }
h3 { margin-top: 0.7rem; }
