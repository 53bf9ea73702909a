.page { max-width: 96rem; margin: 0 auto; padding: 0 1.1rem 3rem; background: none; }

/* The desk gives up some width, so that twelve days of the almanac fit beside it. */
.court {
  display: grid;
  grid-template-columns: minmax(0, 1fr) clamp(22rem, 100% - 48.5rem, 26rem);
  gap: 1rem;
  align-items: start;
}

.hall-side, .desk-side { display: grid; grid-template-columns: minmax(0, 1fr); gap: 0.6rem; }
.picture { overflow: hidden; border-radius: var(--radius); box-shadow: 0 0 0 1px var(--dusk-edge); }

/* In one column, the parts come in the order that a day is played in, by their own `order`. */
@media (max-width: 70rem) {
  .page { padding-inline: 0.6rem; }
  .court { grid-template-columns: minmax(0, 1fr); gap: 0.6rem; }
  .hall-side, .desk-side { display: contents; }
}

@media (max-width: 30rem) and (min-height: 42rem) {
  .picture { position: sticky; top: 0; z-index: 5; box-shadow: 0 4px 12px #000a; }
  .court { --pinned-height: calc((100vw - 1.2rem) / 2); }
}
