// What could still happen, however the levers are set from this morning on. The clerk supposes that
// each tithe is ample, and that no promise gets in another's way, so what she rules out is certain.
import ./calendar { Day, end_of_season, season_of }
import ./hall { Bay, ByBay, Levers, Village, all_levers }
import ./loyalty { Loyalties, most_loyalty }
import ./promise { Ending, Played, Promise }
import ./reign { Reign, fuel_for, is_tithe_day }
import ./starts { start_of }
import ./terms { Omen, Terms }
import ./weather { Cloud, Weather, clouds_after_night, weather_of, wind_on }

const best_tithe = Loyalties { levels: [most_loyalty; 6] }.tithe()

const all_settings: List<ByBay<Levers>> = all_levers.flat_map(west => {
  all_levers.flat_map(middle => all_levers.map(east => ByBay { west, middle, east }))
})

// One way that a day could be played in one bay.
data Chance { day: Day, bay: Bay, levers: Levers, weather: Weather }

fn Chance.brings(self, omen: Omen, village: Village) -> Bool {
  @bay == village.bay and omen.is_seen_in(@weather)
}

// The chances are in order of their days.
pub type Foresight { today: Day, coal: Int, promises: List<Promise>, chances: List<Chance> }

// Each sky that a morning could have, with the most coal that could be left by then.
type Mornings = Map<ByBay<Cloud>, Int>

// Looks as far as this promise's deadline, by every way that doesn't break it sooner.
pub fn Foresight.new(reign: Reign, promise: Promise) -> Foresight {
  deadline = promise.deadline()
  var chances = List<Chance>(), mornings = Mornings()
  mornings[reign.clouds] = reign.coal
  for day in reign.day..=deadline {
    for bay in Bay.all { chances.append(chances_in(bay, day, mornings)) }
    if day < deadline { mornings = after_night(mornings, day, reign.seed, promise) }
  }

  Foresight { today: reign.day, coal: reign.coal, promises: reign.ledger.promises, chances }
}

fn chances_in(bay: Bay, day: Day, mornings: Mornings) -> List<Chance> {
  var chances = List<Chance>()
  for clouds, coal in mornings {
    for levers in all_levers {
      if levers.is_lit and coal == 0 { continue }
      chance = Chance {
        day,
        bay,
        levers,
        weather: weather_of(season_of(day), clouds.at(bay), levers),
      }

      if not chances.has(chance) { chances.push(chance) }
    }
  }

  chances
}

fn after_night(mornings: Mornings, day: Day, seed: Int, promise: Promise) -> Mornings {
  is_owed = promise.status == :active and promise.is_due_on(day)
  wind = wind_on(seed, day)
  tithe = if is_tithe_day(day) { best_tithe } else { 0 }
  var next = Mornings()
  for clouds, coal in mornings {
    for levers in all_settings {
      if fuel_for(levers) > coal { continue }
      if is_owed and not promise.is_done_on(Played { day, clouds, levers }) { continue }
      edit most = next.get_or_insert(clouds_after_night(season_of(day), clouds, levers, wind), 0)
      most = max(most, coal - fuel_for(levers) + tithe)
    }
  }

  next
}

// Returns none if no way of playing could start the promise in time. starts.stet has the answers
// that don't depend on the weather, and says when to use each.
pub fn Foresight.earliest_start(self, promise: Promise) -> Day? {
  start_of(promise, @today, condition => match condition {
    :weather(omen, village) => @chances.first_where(chance => chance.brings(omen, village))?.day
    :kept(_) => @first_day_kept(try promise.parent_in(@promises))
    :broken(_) => @first_day_broken(try promise.parent_in(@promises))
  })
}

pub data Starts { earliest: Day, latest: Day }

// Returns how early and how late a promise could start, or none if it never could.
pub fn Foresight.starts(self, promise: Promise) -> Starts? {
  earliest = try @earliest_start(promise)
  eve = promise.deadline() - 1
  latest = try start_of(promise, @today, condition => match condition {
    :weather(omen, village) =>
      @chances.last_where(chance => chance.day <= eve and chance.brings(omen, village))?.day
    :kept(_) | :broken(_) => min((try promise.parent_in(@promises)).deadline(), eve)
  })

  Starts { earliest, latest }
}

fn Foresight.first_day_broken(self, promise: Promise) -> Day? {
  first = try @earliest_start(promise)
  if @keeps_itself(promise) { return none }
  @chances.first_where(chance => {
    chance.bay == promise.bay()
      and chance.day >= first
      and promise.is_due_on(chance.day)
      and not promise.pledge.terms.deed.is_done(chance.levers, chance.weather)
  })?.day
}

// A furnace is sure to be cold by a day if there isn't the coal to light it until then.
fn Foresight.keeps_itself(self, promise: Promise) -> Bool {
  Terms { deed: :cold_furnace, timing: :by_day, .. } = promise.pledge.terms else return false
  promise.status == :active and min(promise.deadline(), end_of_season(@today)) - @today + 1 > @coal
}

pub fn Foresight.first_day_kept(self, promise: Promise) -> Day? {
  terms = promise.pledge.terms
  start = try @earliest_start(promise)
  first = if terms.timing == :by_day { start } else { promise.deadline() }
  @chances.first_where(chance => {
    chance.bay == promise.bay()
      and first <= chance.day <= promise.deadline()
      and terms.deed.is_done(chance.levers, chance.weather)
  })?.day
}

// Whether these two promises could both be active on this day.
pub fn Foresight.can_bind_together(self, older: Promise, newer: Promise, day: Day) -> Bool {
  older_start = @earliest_start(older) else return false
  newer_start = @earliest_start(newer) else return false
  if day < max(older_start, newer_start) { return false }

  awaited = @endings_awaited(older)
  @endings_awaited(newer).all((number, ending) => {
    number != older.number and (awaited.get(number) else ending) == ending
  })
}

// Returns how each promise up the chain has to end, by its number, for this one to be set off.
fn Foresight.endings_awaited(self, promise: Promise) -> Map<Int, Ending> {
  parent = promise.parent_in(@promises) else return Map()
  var endings = @endings_awaited(parent)
  endings[parent.number] = if promise.pledge.terms.condition is some(:kept(_)) {
    :kept
  } else {
    :broken
  }

  endings
}
