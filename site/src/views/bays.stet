// The panel under each bay: its levers, the weather that they make, and its villages' loyalty.
import icons { Icon }
import ../game
import ../rules/calendar { last_day }
import ../rules/hall { Bay, Levers, Village }
import ../rules/weather { Cloud, full_cloud, heavy_cloud }
import ../scene/villages { livery }
import ./symbols { signed, sky_icon }

// One broken promise can take a village from here to revolt.
const restless_loyalty = 15

pub view Bays() {
  <div class="bays">
    for bay in Bay.all {
      <section class="bay-{bay.name}" aria-label="{bay.title} bay">
        <TodaysWeather bay={bay}/>
        <LeverButtons bay={bay}/>
        for village in Village.all if village.bay == bay { <Standing village={village}/> }
      </section>
    }
  </div>
}

fn weight(cloud: Cloud) -> Text {
  if cloud == 0 { return "0 (clear)" }
  if cloud == full_cloud { return "{cloud} (full)" }
  if cloud >= heavy_cloud { "{cloud} (heavy)" } else { "{cloud} (thin)" }
}

view TodaysWeather(bay: Bay) {
  live weather = game.reign.today().weather(bay)
  live tomorrow = game.reign.clouds_tomorrow().at(bay)

  <div class="heading">
    <h2>{bay.title}</h2>
    <p class="weather" aria-live="polite">
      <Icon name={sky_icon(@weather.sky)}/>
      {@weather.summary()}
    </p>
    if @weather.hardship() > 0 {
      <b
        class="hardship"
        tabindex="0"
        data-tip="The loyalty that this weather costs in both villages"
      >
        {signed(-@weather.hardship())}
      </b>
    }
  </div>
  <p class="cloud">
    "Cloud {weight(game.reign.clouds.at(bay))}"
    if game.reign.day < last_day {
      ", " <span class.alarming={@tomorrow == full_cloud}>"tomorrow {weight(@tomorrow)}"</span>
    }
  </p>
}

view LeverButtons(bay: Bay) {
  live levers = game.reign.levers.at(bay)
  live is_locked = game.reign.phase != :morning
  live lacks_coal = game.reign.has_no_coal_for(bay)

  <div class="levers">
    <button
      class="vent"
      aria-label="{bay.title} vent"
      aria-pressed={@levers.is_open}
      disabled={@is_locked}
      on.click={game.set_levers(bay, Levers { ..@levers, is_open: not @levers.is_open })}
    >
      <Icon name={if @levers.is_open { icons.door_open } else { icons.door_closed }}/>
      if @levers.is_open { "Vent open" } else { "Vent shut" }
    </button>
    <button
      class="stoke"
      aria-label="{bay.title} furnace"
      aria-pressed={@levers.is_lit}
      disabled={@is_locked or @lacks_coal}
      on.click={game.set_levers(bay, Levers { ..@levers, is_lit: not @levers.is_lit })}
    >
      <Icon name={icons.flame}/>
      if @levers.is_lit { "Furnace lit" } else if @lacks_coal { "No coal" } else { "Furnace cold" }
    </button>
  </div>
}

view Standing(village: Village) {
  live loyalty = game.reign.loyalties.at(village)

  <p
    class="standing"
    class.alarming={@loyalty <= restless_loyalty}
    data-tip="Loyalty. A village that ends a day at 0 deposes you."
  >
    <span>{village.title}</span>
    <span class="gauge">
      <span style.width="{@loyalty}%" style.background-color={livery(village)}></span>
    </span>
    <Icon name={icons.heart}/>
    <span class="sr-only">"loyalty"</span>
    <b class="loyalty">"{@loyalty}"</b>
  </p>
}
