/* The season, the hour and each bay's weather set the colors that the parts are painted in. */
.scene {
  display: block;
  width: 100%;
  --plaster: #f3e4c4;
  --lamp: #4a3540;
  --orb: #fff3c4;
  --nightfall: 0;
}

.season-spring { --outdoors: #a9d8dc; --leaves: #86bf62; }
.season-summer { --outdoors: #f5d98a; --leaves: #4f9a4c; }
.season-autumn { --outdoors: #dfa072; --leaves: #dd8434; }
.season-winter { --outdoors: #c6d3e8; --leaves: #a5b8b4; }

.scene.evening {
  --outdoors: #4b4590;
  --plaster: #7d6c8c;
  --lamp: #ffe98a;
  --orb: #e6e8f7;
  --nightfall: 0.45;
}

.sky-sunshine { --wall: #a08f9a; }
.sky-haze { --wall: #96777f; }
.sky-overcast { --wall: #6a6788; }
.sky-mist { --wall: #74819b; }
.sky-rain { --wall: #4d5f85; }
.sky-snow { --wall: #6a7da6; --snow-cap: #fff; }
.sky-thunder { --wall: #38345a; }
.air-breezy { --mill: running; }
