// The hall in cross section. Each bay is 400 wide, and is drawn in its own coordinates.
import ../rules/calendar { season_of }
import ../rules/hall { Bay, Village }
import ../rules/promise { Played }
import ./building { Arch, Furnace, Outdoors, Vent, Wall }
import ./elements { CloudBank, Fall, Light }
import ./furniture { Furniture }
import ./villages { Hamlet, Signpost }

const bay_width = 400

pub view Scene(played: Played, is_evening: Bool) {
  live summary = Bay.all.map(bay => "{bay.title} bay: {played.weather(bay).summary()}.").join(" ")

  <svg
    class="scene season-{season_of(played.day).name}"
    class.evening={is_evening}
    viewBox="0 0 1200 600"
    role="img"
    aria-label="The Great Hall. {@summary}"
  >
    <Paints/>
    <Outdoors/>
    for bay in Bay.all {
      <g class="drawn-{bay.name}" transform="translate({Int(bay) * bay_width} 0)">
        <BayScene bay={bay} played={played} is_evening={is_evening}/>
      </g>
    }
  </svg>
}

view BayScene(bay: Bay, played: Played, is_evening: Bool) {
  live weather = played.weather(bay)
  live levers = played.levers.at(bay)
  live villages = Village.all.filter(village => village.bay == bay)

  <g class="sky-{@weather.sky.name} air-{@weather.air.name}">
    <Wall/>
    <Furniture bay={bay}/>
    for village in @villages { <Hamlet village={village}/> }
    <Light weather={@weather} is_lit={@levers.is_lit} is_evening={is_evening}/>
    <Fall sky={@weather.sky}/>
    <Arch/>
    <Vent is_open={@levers.is_open}/>
    <CloudBank cloud={played.clouds.at(bay)}/>
    <Furnace is_lit={@levers.is_lit}/>
    for village in @villages { <Signpost village={village}/> }
  </g>
}

view Paints() {
  <defs>
    <linearGradient id="sunbeam" x2="0" y2="1">
      <stop stop-color="#fff0b0" stop-opacity="0.55"/>
      <stop offset="1" stop-color="#ffd970" stop-opacity="0.06"/>
    </linearGradient>
    <linearGradient id="heat" x2="0" y2="1">
      <stop stop-color="#ff8a3c" stop-opacity="0"/>
      <stop offset="1" stop-color="#ff8a3c" stop-opacity="0.55"/>
    </linearGradient>
    <linearGradient id="rime" x2="0" y2="1">
      <stop stop-color="#cfeaff" stop-opacity="0"/>
      <stop offset="1" stop-color="#cfeaff" stop-opacity="0.5"/>
    </linearGradient>
    <linearGradient id="gloom" x2="0" y2="1">
      <stop stop-color="#171230" stop-opacity="0.55"/>
      <stop offset="0.7" stop-color="#171230" stop-opacity="0"/>
    </linearGradient>
    <radialGradient id="vapor">
      <stop stop-color="#f2f4fa" stop-opacity="0.7"/>
      <stop offset="1" stop-color="#f2f4fa" stop-opacity="0"/>
    </radialGradient>
    <pattern id="masonry" width="50" height="36" patternUnits="userSpaceOnUse">
      <path d="M0 .5H50M0 18.5H50M12 0V18M37 18V36" stroke="#120e24" stroke-opacity="0.13"/>
    </pattern>
  </defs>
}
