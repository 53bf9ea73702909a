.chronicle {
  gap: 1.5rem;
  max-width: 70rem;
  margin: 0.5rem auto;
  padding: clamp(1.4rem, 4vw, 3rem);
  outline: 3px double var(--parchment-edge);
  outline-offset: -0.75rem;
}

header { display: grid; gap: 0.4rem; justify-items: center; text-align: center; }
header h2 { font-size: clamp(2rem, 6vw, 3.6rem); font-style: italic; line-height: 1.1; }
.account { max-width: 40rem; font-size: 1.15rem; }
.tallies, .actions { display: flex; flex-wrap: wrap; gap: 0.6rem; justify-content: center; }
.tallies li { width: 7.5rem; text-align: center; }
.tallies b { display: block; font-size: 2.8rem; line-height: 1; }

.memorials, .entries {
  display: grid;
  grid-template-columns: repeat(auto-fill, minmax(min(18rem, 100%), 1fr));
  gap: 1rem 1.5rem;
}

.memorials { row-gap: 0.5rem; text-align: center; }
.memorials small { display: block; }
section > h2 { margin-bottom: 0.8rem; padding-bottom: 0.3rem; border-bottom: 1px solid var(--parchment-edge); }
