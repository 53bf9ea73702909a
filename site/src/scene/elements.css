.bank { fill: #fbf6ee; transition: fill 1s; }
.bank.heavy { fill: #b4bbd0; }
.bank.full { fill: #666489; }
.underside { fill: #2a245026; }

.puff {
  animation: sway 6s ease-in-out infinite alternate;
  transition: scale 1s;
  @starting-style { scale: 0; }
}

.wash { opacity: 0; transition: opacity 0.8s; }
.wash.showing { opacity: calc(1 - var(--nightfall)); }
.steam { animation: rise 4.2s linear infinite; }
.rain line { stroke: #bfe3ff; stroke-width: 2.2; stroke-linecap: round; animation: fall 0.45s linear infinite; }
.snow circle { fill: #fff; animation: fall 2.6s linear infinite; }
.mist ellipse { animation: sway 4s ease-in-out infinite alternate; }
.lightning { fill: #ffe98a; animation: strike 2.4s ease-out infinite; }

@keyframes sway { from { translate: -9px 0; } to { translate: 9px 3px; } }
@keyframes rise { 0% { opacity: 0; } 20% { opacity: 0.8; } 100% { opacity: 0; translate: 0 -290px; } }
@keyframes fall { 0% { opacity: 0; } 20%, 75% { opacity: 0.9; } 100% { opacity: 0; translate: -8px 52px; } }
@keyframes strike { 0%, 35% { opacity: 1; } 100% { opacity: 0.25; } }
