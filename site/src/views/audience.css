.audience { order: 1; gap: 0.5rem; animation: arrive 0.35s ease-out; }
header { display: flex; gap: 0.8rem; align-items: center; --portrait-size: 4.2rem; }
h2 { font-size: 1.35rem; line-height: 1.15; }
.speech { font-size: 1.05rem; }
.request { color: var(--wax); font-weight: 700; }

.memory {
  padding-inline-start: 0.6rem;
  border-inline-start: 2px solid var(--parchment-edge);
  color: var(--faded-ink);
  font-size: 0.9rem;
}

@keyframes arrive { from { opacity: 0.4; translate: 0 0.5rem; } }
