header {
  display: flex;
  flex-wrap: wrap;
  gap: 0.2rem 1.6rem;
  align-items: center;
  padding: 0.6rem 0;
  color: var(--parchment);
}

h1 { margin-inline-end: auto; color: var(--gold); font-size: 1.65rem; letter-spacing: 0.01em; }
h1 i { font-size: 0.75em; font-weight: 400; }
p { display: flex; gap: 0.4rem; align-items: center; }
span { color: var(--moonlight); }
button { border: 1px solid var(--dusk-edge); background: var(--dusk); color: var(--parchment); }
button:enabled:hover { border-color: var(--gold); }
.buttons { display: flex; gap: 0.4rem; }
