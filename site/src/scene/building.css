.outdoors { fill: var(--outdoors); transition: fill 1s; }
.orb { fill: var(--orb); }
.birds { fill: none; stroke: #3b3a78; stroke-width: 1.6; }
.wall { fill: var(--wall); transition: fill 0.8s; }
.nightfall { fill: #14103a; opacity: var(--nightfall); transition: opacity 1s; }
.window { stroke: #3a3254; stroke-width: 5; }
.leading { fill: none; stroke: #3a3254; stroke-width: 2; }
.stone { fill: #332b4d; }
.rib { fill: none; stroke: #544976; stroke-width: 5; }
.trim { fill: #61558a; }
.slates { fill: #251f3a; }
.cellar { fill: #1d182e; }

.brass { fill: #d3a24f; }
.shaft { fill: #1d182e; transition: fill 0.5s; }
.lid { transition: rotate 0.5s; }
.open .shaft { fill: var(--outdoors); }
.open .lid { rotate: -112deg; }

.flue { fill: none; stroke: #453c63; stroke-width: 9; transition: stroke 0.6s; }
.firebox { fill: #0e0b18; stroke: #6c4a47; stroke-width: 7; transition: fill 0.6s; }
.grate { stroke: #453c63; stroke-width: 3; }
.lit .flue { stroke: #c8582c; }
.lit .firebox { fill: #6b1f12; }
.flame { animation: flicker 0.45s ease-in-out infinite alternate; }
.flame + .flame { animation-duration: 0.3s; }

@keyframes flicker { to { transform: scale(0.94, 0.84) skewX(4deg); } }
