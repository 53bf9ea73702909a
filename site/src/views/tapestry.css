figure { margin: 0; }
figcaption { max-width: 44rem; margin: 0.5rem auto 0; font-size: 0.9rem; text-align: center; }
.frame { overflow-x: auto; }
.cloth { display: block; width: 100%; min-width: 48rem; }

.dye-spring { fill: #86bf6233; }
.dye-summer { fill: #f0c53c38; }
.dye-autumn { fill: #dd843433; }
.dye-winter { fill: #7fa3d633; }
.heading { fill: var(--ink); font-style: italic; text-anchor: middle; }
.ribbon { fill: var(--dusk); }
.bay { fill: var(--gold); font-size: 15px; }

.sky { color: #9d94b8; }
.woven-sunshine { color: var(--gold); }
.woven-haze { color: var(--ember); }
.woven-rain { color: #84c8ff; }
.woven-snow { color: #fff; }
.woven-thunder { color: #ff7d6b; }

.stitch { fill: none; stroke: #8457b3; stroke-width: 1.5; }
.stitch-end { fill: #8457b3; }
.strand { fill: currentColor; cursor: help; }
.strand text { fill: #fff; font-size: 13px; font-weight: 700; text-anchor: middle; }
.strand line { stroke: currentColor; stroke-width: 4; stroke-linecap: round; }
.strand .slack { stroke-width: 3; stroke-dasharray: 0 7; }
