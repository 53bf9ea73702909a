.testimony { display: flex; gap: 0.7rem; align-items: start; font-size: 0.95rem; }
h3 { font-size: 1rem; }
h3 span { margin-inline-start: 0.2rem; font-size: 0.85rem; font-weight: 400; white-space: nowrap; }
.notes { display: flex; flex-wrap: wrap; gap: 0.2rem 0.5rem; align-items: center; margin-top: 0.25rem; }
.grace { color: var(--ink); font-weight: 700; }
