.plaster { fill: var(--plaster); stroke: #4a354055; transition: fill 1s; }
.roof { fill: var(--snow-cap, currentColor); stroke: #2a1c2c88; transition: fill 1.5s; }
.lamp { fill: var(--lamp); transition: fill 1s; }

text {
  fill: #fff6df;
  stroke: #211a33;
  stroke-width: 5;
  stroke-linejoin: round;
  paint-order: stroke;
  font-size: 19px;
  font-style: italic;
  font-weight: 700;
  text-anchor: middle;
}
