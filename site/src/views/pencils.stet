// The vent and the furnace in one square of the almanac. Today's are the real levers.
import icons { Icon }
import ../game
import ../rules/calendar { Day, date }
import ../rules/hall { Bay, Levers }
import ../rules/reign { fuel_for }

pub view Pencils(day: Day, bay: Bay) {
  live is_today = day == game.reign.day
  live levers = if @is_today {
    game.reign.levers.at(bay)
  } else {
    game.reign.plan.for_day(day).at(bay)
  }

  live is_out_of_coal =
    @is_today and not @levers.is_lit and fuel_for(game.reign.levers) >= game.reign.coal

  fn set(setting: Levers) {
    if @is_today { game.set_levers(bay, setting) } else { game.pencil(day, bay, setting) }
  }

  <div class="pencils" class.real={@is_today}>
    <button
      class="airing"
      aria-label="{bay.title} vent, {date(day)}"
      aria-pressed={@levers.is_open}
      on.click={set(Levers { ..@levers, is_open: not @levers.is_open })}
    >
      <Icon name={if @levers.is_open { icons.door_open } else { icons.door_closed }}/>
    </button>
    <button
      class="firing"
      aria-label="{bay.title} furnace, {date(day)}"
      aria-pressed={@levers.is_lit}
      disabled={@is_out_of_coal}
      on.click={set(Levers { ..@levers, is_lit: not @levers.is_lit })}
    >
      <Icon name={icons.flame}/>
    </button>
  </div>
}
