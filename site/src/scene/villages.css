.plaster { fill: var(--plaster); stroke: #4a354055; transition: fill 1s; }
.roof { fill: var(--snow-cap, currentColor); stroke: #2a1c2c88; transition: fill 1.5s; }
.lamp { fill: var(--lamp); transition: fill 1s; }

text {
  fill: #fff6df;
  stroke: #211a33;
  stroke-width: 5;
  stroke-linejoin: round;
  paint-order: stroke;
  font-size: 19px;
  font-style: italic;
  font-weight: 700;
  text-anchor: middle;
}

/* The names grow as the picture shrinks, and make way for the houses and the next bay. */
@media (max-width: 50rem) {
  text { font-size: 30px; stroke-width: 0.22em; translate: var(--inward, 0) var(--drop, 0.3em); }
  .by-west-pier { --inward: 0.6em; }
  .by-east-pier { --inward: -0.9em; }
  .below { --drop: 0.4em; }
}

@media (max-width: 30rem) {
  text { font-size: 44px; }
}
