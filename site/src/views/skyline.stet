// What the forecast says of one day, in the almanac's squares.
import icons { Icon }
import ../rules/hall { Bay }
import ../rules/promise { Played }
import ./symbols { signed, sky_icon }

// A day that isn't forecast keeps its room, so that no lever moves as the forecast grows.
pub view Skyline(played: Played?, bay: Bay) {
  <div class="skyline">
    if played is some(day) {
      weather = day.weather(bay)
      <div class="foreseen tint-{weather.sky.name}" class.harsh={weather.hardship() > 0}>
        <span class="measure">
          <Icon name={sky_icon(weather.sky)}/>
          <span class="sr-only">"{bay.title} cloud"</span>
          <b>"{day.clouds.at(bay)}"</b>
        </span>
        <span class="words">
          "{weather.sky.title} "
          <span>
            if weather.air == :freezing {
              "frost "
            } else if weather.air != :mild {
              "{weather.air.name} "
            }
            if weather.hardship() > 0 { <b>{signed(-weather.hardship())}</b> }
          </span>
        </span>
      </div>
    }
  </div>
}
