.ledger { order: 5; }
small { display: block; }
.outcome { display: grid; gap: 0.25rem; justify-items: start; padding: 0.2rem 0.75rem 0.2rem 0; }
