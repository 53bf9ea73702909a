.pencils { display: grid; grid-template-columns: repeat(2, minmax(0, 3rem)); gap: 2px; justify-content: center; }

button {
  min-width: 0;
  min-height: 1.7rem;
  padding: 0;
  border: 1px dashed #5b5080;
  background: none;
  box-shadow: none;
  color: #8f85b0;
  scroll-margin-top: 4rem;
}

.real button { border: 1px solid var(--iron-edge); color: var(--parchment); }
button:enabled:hover { border-color: var(--gold); }
button:focus-visible { outline: 2px solid var(--gold); outline-offset: 1px; }
.for-vent[aria-pressed="true"] { background: var(--open-air); color: var(--night); }
.for-furnace[aria-pressed="true"] { background: var(--ember); color: var(--night); }

.for-furnace.unfueled {
  border: 1px solid var(--alarm);
  background: var(--night);
  color: var(--alarm);
  font-size: 0.72rem;
  line-height: 0.95;
  white-space: normal;
}

@media (pointer: coarse) {
  button { min-height: 2.4rem; }
}
