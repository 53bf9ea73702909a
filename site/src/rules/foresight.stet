// What could still happen, however the levers are set from this morning on. The clerk supposes that
// each tithe is ample, and that no promise gets in another's way, so what she rules out is certain.
import ./calendar { Day, season_of }
import ./hall { Bay, ByBay, Levers, all_levers }
import ./loyalty { Loyalties, most_loyalty }
import ./promise { Played, Promise }
import ./reign { Reign, fuel_for, is_tithe_day }
import ./terms { Condition }
import ./weather { Cloud, Weather, clouds_after_night, weather_of, wind_on }

const best_tithe = Loyalties { levels: [most_loyalty; 6] }.tithe()

const all_settings: List<ByBay<Levers>> = all_levers.flat_map(west => {
  all_levers.flat_map(middle => all_levers.map(east => ByBay { west, middle, east }))
})

// One way that a day could be played in one bay.
data Chance { day: Day, bay: Bay, levers: Levers, weather: Weather }

// The chances are in order of their days.
pub type Foresight { today: Day, chances: List<Chance> }

// Each sky that a morning could have, with the most coal that could be left by then.
type Mornings = Map<ByBay<Cloud>, Int>

// Looks as far as this promise's deadline, by every way that doesn't break it sooner.
pub fn Foresight.new(reign: Reign, promise: Promise) -> Foresight {
  deadline = promise.pledge.terms.deadline
  var chances = List<Chance>(), mornings = Mornings()
  mornings[reign.clouds] = reign.coal
  for day in reign.day..=deadline {
    for bay in Bay.all { chances.append(chances_in(bay, day, mornings)) }
    if day < deadline { mornings = after_night(mornings, day, reign.seed, promise) }
  }

  Foresight { today: reign.day, chances }
}

fn chances_in(bay: Bay, day: Day, mornings: Mornings) -> List<Chance> {
  var chances = List<Chance>()
  for clouds, coal in mornings {
    for levers in all_levers {
      if levers.is_lit and coal == 0 { continue }
      chance = Chance {
        day,
        bay,
        levers,
        weather: weather_of(season_of(day), clouds.at(bay), levers),
      }

      if not chances.has(chance) { chances.push(chance) }
    }
  }

  chances
}

fn after_night(mornings: Mornings, day: Day, seed: Int, promise: Promise) -> Mornings {
  is_owed = promise.status == :active and promise.is_due_on(day)
  wind = wind_on(seed, day)
  tithe = if is_tithe_day(day) { best_tithe } else { 0 }
  var next = Mornings()
  for clouds, coal in mornings {
    for levers in all_settings {
      if fuel_for(levers) > coal { continue }
      if is_owed and not promise.is_done_on(Played { day, clouds, levers }) { continue }
      edit most = next.get_or_insert(clouds_after_night(season_of(day), clouds, levers, wind), 0)
      most = max(most, coal - fuel_for(levers) + tithe)
    }
  }

  next
}

// Returns the first day on which a promise could be active, or none if it never could again.
pub fn Foresight.first_binding_day(self, promise: Promise, promises: [Promise]) -> Day? {
  if promise.status == :active { return @today }
  if not promise.is_open() { return none }

  terms = promise.pledge.terms
  met_on = try @first_day_met(try terms.condition, promises[..promise.number - 1])
  if met_on < terms.deadline { met_on + 1 } else { none }
}

fn Foresight.first_day_met(self, condition: Condition, earlier: [Promise]) -> Day? {
  match condition {
    :weather(omen, village) => @chances.first_where(
      chance => chance.bay == village.bay and omen.is_seen_in(chance.weather)
    )?.day
    :kept(number) => @first_day_kept(try earlier.get(number - 1), earlier)
    :broken(number) => @first_day_broken(try earlier.get(number - 1), earlier)
  }
}

fn Foresight.first_day_broken(self, promise: Promise, promises: [Promise]) -> Day? {
  first = try @first_binding_day(promise, promises)
  if promise.is_due_on(first) { first } else { promise.pledge.terms.deadline }
}

pub fn Foresight.first_day_kept(self, promise: Promise, promises: [Promise]) -> Day? {
  terms = promise.pledge.terms
  binds_on = try @first_binding_day(promise, promises)
  first = if terms.timing == :by_day { binds_on } else { terms.deadline }
  @chances.first_where(chance => {
    chance.bay == promise.bay()
      and first <= chance.day <= terms.deadline
      and terms.deed.is_done(chance.levers, chance.weather)
  })?.day
}
