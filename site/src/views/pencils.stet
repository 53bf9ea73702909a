// The vent and the furnace in one square of the almanac. Today's are the real levers.
import icons { Icon }
import widgets/list_keys { Axis, Move }
import ../game
import ../rules/almanac { almanac_days }
import ../rules/calendar { Day, date }
import ../rules/hall { Bay, Levers }

type Lever = vent | furnace
data Spot { day: Day, bay: Bay, lever: Lever }

// At this width, planner.css has the days run down the page.
const narrow = "(max-width: 50rem)"

var last_focused: Spot? = none

live spots = enabled_spots()

// The almanac has up to 72 buttons, so Tab stops at just one, and the arrows reach the rest.
live tab_stop: Spot? = if @last_focused is some(spot) and @spots.has(spot) {
  spot
} else {
  @spots.first()
}

fn enabled_spots() -> List<Spot> {
  var all = List<Spot>()
  for day in almanac_days(game.reign) {
    for bay in Bay.all { all.append(Lever.all.map(lever => Spot { day, bay, lever })) }
  }

  all.filter(spot => not is_out_of_coal(spot))
}

fn is_out_of_coal(spot: Spot) -> Bool {
  spot.lever == :furnace and spot.day == game.reign.day and game.reign.has_no_coal_for(spot.bay)
}

// Returns where a key goes from this button, or none if it isn't a key that moves.
fn destination(from: Spot, key: Str) -> Spot? {
  (through_days, within_day) = if Window.matches_media(narrow) {
    (Axis.column, Axis.row)
  } else {
    (Axis.row, Axis.column)
  }

  if list_keys.move_for(key, through_days) is some(move) {
    return step(
      from,
      move,
      @spots.filter(spot => spot.bay == from.bay and spot.lever == from.lever),
    )
  }

  step(from, try list_keys.move_for(key, within_day), @spots.filter(spot => spot.day == from.day))
}

fn step(from: Spot, move: Move, line: [Spot]) -> Spot? {
  line[try list_keys.item_after(move, line.find(from), line.size, :stop, _ => true)]
}

pub view Pencils(day: Day, bay: Bay, lacks_coal: Bool) {
  live is_today = day == game.reign.day
  live levers = if @is_today {
    game.reign.levers.at(bay)
  } else {
    game.reign.plan.for_day(day).at(bay)
  }

  fn set(setting: Levers) {
    if @is_today { game.set_levers(bay, setting) } else { game.pencil(day, bay, setting) }
  }

  <div class="pencils" class.real={@is_today}>
    <Toggle
      spot={Spot { day, bay, lever: :vent }}
      is_on={@levers.is_open}
      on.toggle={set(Levers { ..@levers, is_open: not @levers.is_open })}
    >
      <Icon name={if @levers.is_open { icons.door_open } else { icons.door_closed }}/>
    </Toggle>
    <Toggle
      spot={Spot { day, bay, lever: :furnace }}
      is_on={@levers.is_lit}
      lacks_coal={lacks_coal}
      on.toggle={set(Levers { ..@levers, is_lit: not @levers.is_lit })}
    >
      <Icon name={icons.flame}/>
    </Toggle>
  </div>
}

view Toggle(spot: Spot, is_on: Bool, lacks_coal: Bool = false, children: view(), on.toggle) {
  live is_disabled = is_out_of_coal(spot)

  // A furnace that was left cold today stays marked until a sack is freed for it.
  live is_unfueled = lacks_coal and (is_on or @is_disabled)

  <button
    id="pencil-{spot.day}-{spot.bay.name}-{spot.lever.name}"
    class="for-{spot.lever.name}"
    class.unfueled={@is_unfueled}
    data-tip={if @is_unfueled { "This furnace would lack coal" } else { none }}
    aria-label="{spot.bay.title} {spot.lever.name}, {date(spot.day)}"
    aria-pressed={is_on}
    disabled={@is_disabled}
    tabindex={if @tab_stop == spot { 0 } else { -1 }}
    on.click={on.toggle()}
    on.focus={@last_focused = spot}
    on.keydown={
      if event.alt or event.ctrl or event.meta { return }
      next = destination(spot, event.key) else return
      event.prevent_default()
      Window.focus("pencil-{next.day}-{next.bay.name}-{next.lever.name}")
    }
  >
    if @is_unfueled { "No coal" } else { children() }
  </button>
}
