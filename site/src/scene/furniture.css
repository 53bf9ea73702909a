.wood { fill: #84563a; }
.dark-wood { fill: #553628; }
.gilt { fill: #d3a24f; }
.pewter { fill: #b4b8c6; }
.linen { fill: #eadfc8; }
.velvet { fill: #b8413f; }
.dark-velvet { fill: #6f2439; }
.field { fill: var(--leaves); }
.grain { fill: none; stroke: #2b181066; stroke-width: 2.5; }
.ring { fill: none; stroke: #d3a24f; stroke-width: 3.5; }
.rail { fill: none; stroke: #553628; stroke-width: 7; stroke-linejoin: round; }
.carpet { fill: none; stroke: #b8413f; stroke-width: 7; }
.spots, .buttons { stroke: #eadfc8; stroke-width: 5; stroke-linecap: round; }
.buttons { stroke: #d3a24f; }

/* The salt cellar is Trencher's mill, which turns only in a breeze. */
.sails { animation: turn 4s linear infinite; animation-play-state: var(--mill, paused); }

@keyframes turn { from { rotate: 20deg; } to { rotate: 380deg; } }
