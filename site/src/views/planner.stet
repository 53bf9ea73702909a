// The almanac, with a square for each day and bay. The days run across, or down on a narrow screen.
import icons { Icon }
import ../game
import ../rules/almanac { Leaf, almanac_leaves }
import ../rules/calendar { date, day_of_season, ordinal, season_of }
import ../rules/hall { Bay }
import ../rules/promise { Promise }
import ../rules/wording { quoted }
import ../scene/villages { livery }
import ./outcomes { Jottings, Outcomes }
import ./skyline { Skyline }
import ./pencils { Pencils }
import ./symbols { deed_icon }

pub view Planner() {
  live leaves = almanac_leaves(game.reign)

  if @leaves.is_empty() { return }

  <section class="planner" aria-label="Almanac">
    <header>
      <p class="premise">
        <b>"Pencil in a plan "</b>
        "for the vents "
        <Icon name={icons.door_closed}/>
        " and furnaces "
        <Icon name={icons.flame}/>". "
        <span class="keys">"Arrow keys move between them. "</span>
        "Each square forecasts the morning’s cloud and the day’s weather, supposing that you play the plan, "
        "beg no more grace, promise and release nothing more, and refuse every petitioner."
        <span class="margin-key">" Under each date are that night’s wind and coal."</span>
      </p>
      <button
        class="small"
        disabled={game.reign.plan.is_blank_after(game.reign.day)}
        on.click={game.rub_out_plan()}
      >
        <Icon name={icons.eraser}/>"Rub out the plan"
      </button>
    </header>
    <div class="leaves">
      <div class="leaf legend" aria-hidden="true">
        <b>"Almanac"</b>
        for bay in Bay.all { <span>{bay.title}</span> }
        <span class="nightly">"Night wind"</span>
        <span class="nightly">"Coal left"</span>
        <span class="nightly">"Promises"</span>
      </div>
      for leaf in @leaves { <DayColumn leaf={leaf}/> }
    </div>
    <Outcomes/>
  </section>
}

view DayColumn(leaf: Leaf) {
  live is_today = leaf.day == game.reign.day
  live outlook = game.forecast.for_day(leaf.day)

  <div
    class="leaf day-{leaf.day}"
    class.today={@is_today}
    class.opens-season={day_of_season(leaf.day) == 1}
    role="group"
    aria-label={date(leaf.day)}
  >
    <b>
      if @is_today {
        "Today"
      } else if day_of_season(leaf.day) == 1 {
        {season_of(leaf.day).title}
      } else {
        {ordinal(day_of_season(leaf.day))}
      }
    </b>
    for bay in Bay.all {
      slot = leaf.slots.at(bay)
      <div class="slot in-{bay.name}" class.clashing={slot.has_clash}>
        <Skyline played={@outlook?.played} bay={bay}/>
        <Pencils
          day={leaf.day}
          bay={bay}
          lacks_coal={@outlook is some(seen) and seen.lacks_coal.at(bay)}
        />
        <div class="marks">
          for promise in slot.owed { <Mark promise={promise}/> }
        </div>
      </div>
    }
    <div class="nightly night-wind">
      if leaf.wind != :still {
        note = "That night, the clouds move one bay {leaf.wind.name}"
        <span class="wind" role="img" tabindex="0" aria-label={note} data-tip={note}>
          if leaf.wind == :eastward { "east →" } else { "← west" }
        </span>
      }
    </div>
    <div class="nightly sacks">
      if @outlook is some(outlook) { {outlook.coal.with_noun("sack", "sacks")} }
    </div>
    <div class="jottings"><Jottings day={leaf.day}/></div>
  </div>
}

view Mark(promise: Promise) {
  live terms = promise.pledge.terms
  live note = "No. {promise.number}: {quoted(promise)}"

  <span
    class="mark"
    class.waiting={promise.status == :waiting}
    style.color={livery(promise.village())}
    role="img"
    tabindex="0"
    aria-label={@note}
    data-tip={@note}
  >
    <span><Icon name={deed_icon(@terms.deed)}/>"{promise.number}"</span>
  </span>
}
