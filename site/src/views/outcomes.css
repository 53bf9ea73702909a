.outcomes { padding: 0.5rem 0.6rem; border-top: var(--ruling); font-size: 0.95rem; }
h2 { color: var(--gold); font-size: 0.85rem; }
li { display: flex; gap: 0.4rem; padding-top: 0.2rem; font-style: italic; }
li :global(svg) { flex: none; margin-top: 0.15em; }
.grave { color: var(--alarm); }

.jotting {
  padding: 1px 2px;
  border: 1px dotted;
  border-radius: 0.5rem;
  font-size: 0.78rem;
  line-height: 1.1;
  text-align: center;
}
