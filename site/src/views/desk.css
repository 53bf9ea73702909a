.desk { order: 3; }
h2, .clash, .left-cold { display: flex; gap: 0.5rem; align-items: center; }

.clash, .left-cold {
  padding: 0.45rem 0.65rem;
  border: 1px solid var(--wax);
  border-radius: var(--radius);
  color: var(--wax);
  font-size: 0.95rem;
}

p :global(svg) { flex: none; }
.clash.today { background: var(--wax); color: var(--parchment-light); }
.recipe { width: 100%; font-size: 0.88rem; }
.play { min-height: 2.7rem; font-size: 1.1rem; }
.play small { color: inherit; }
