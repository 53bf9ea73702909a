// The almanac as a strip of days, with a row for each bay.
import icons { Icon }
import ../game
import ../rules/almanac { Leaf, days_ahead }
import ../rules/calendar { date, day_of_season, ordinal, season_of }
import ../rules/hall { Bay }
import ../rules/promise { Promise }
import ../scene/villages { livery }
import ./symbols { deed_icon }

pub view Planner() {
  live leaves = days_ahead(game.reign)

  if @leaves.is_empty() { return }

  <section class="planner" aria-label="Almanac" tabindex="0">
    <div class="leaf legend" aria-hidden="true">
      <b>"Almanac"</b>
      for bay in Bay.all { <span>{bay.title}</span> }
      <span>"Night wind"</span>
    </div>
    for leaf in @leaves { <DayColumn leaf={leaf}/> }
  </section>
}

view DayColumn(leaf: Leaf) {
  live is_today = leaf.day == game.reign.day

  <div
    class="leaf day-{leaf.day}"
    class.today={@is_today}
    class.opens-season={day_of_season(leaf.day) == 1}
    role="group"
    aria-label={date(leaf.day)}
  >
    <b>
      if @is_today {
        "Today"
      } else if day_of_season(leaf.day) == 1 {
        {season_of(leaf.day).title}
      } else {
        {ordinal(day_of_season(leaf.day))}
      }
    </b>
    for bay in Bay.all {
      slot = leaf.slots.at(bay)
      <div class="slot in-{bay.name}" class.clashing={slot.has_clash}>
        for promise in slot.owed { <Mark promise={promise}/> }
      </div>
    }
    <div class="slot">
      if leaf.wind != :still {
        note = "That night, the clouds move one bay {leaf.wind.name}"
        <span class="wind" role="img" tabindex="0" aria-label={note} data-tip={note}>
          if leaf.wind == :eastward { "east →" } else { "← west" }
        </span>
      }
    </div>
  </div>
}

view Mark(promise: Promise) {
  live terms = promise.pledge.terms
  live note = "No. {promise.number}: “{promise.pledge.words}”"

  <span
    class="mark"
    class.waiting={promise.status == :waiting}
    style.color={livery(promise.village())}
    role="img"
    tabindex="0"
    aria-label={@note}
    data-tip={@note}
  >
    <span><Icon name={deed_icon(@terms.deed)}/>"{promise.number}"</span>
  </span>
}
