.ledger { order: 5; }
small { display: block; }
.outcome { display: grid; gap: 0.25rem; justify-items: start; padding-block: 0.2rem; }
