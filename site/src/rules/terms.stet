// The parts that a promise is assembled from: a deed, a deadline and perhaps a condition.
import ./calendar { Day, Season }
import ./hall { Levers, Setting, Village }
import ./weather { Cloud, Weather, weather_of }

// A deed is some weather, or just the setting of a lever, in the bay of whoever is promised it.
pub table Deed | title: Str     | is_weather: Bool {
  rain         | "Rain"         | true
  dry          | "Dry weather"  | true
  warmth       | "Warmth"       | true
  sunshine     | "Sunshine"     | true
  breeze       | "A breeze"     | true
  snow         | "Snow"         | true
  open_vent    | "Vent open"    | false
  shut_vent    | "Vent shut"    | false
  lit_furnace  | "Furnace lit"  | false
  cold_furnace | "Furnace cold" | false
}

pub fn Deed.is_done(self, levers: Levers, weather: Weather) -> Bool {
  match self {
    :rain => weather.sky == :rain
    :dry => weather.sky is :sunshine | :haze | :overcast
    :warmth => weather.air == :warm
    :sunshine => weather.sky == :sunshine
    :breeze => weather.air == :breezy
    :snow => weather.sky == :snow
    :open_vent => levers.is_open
    :shut_vent => not levers.is_open
    :lit_furnace => levers.is_lit
    :cold_furnace => not levers.is_lit
  }
}

// The settings that a deed can't be done without. The clerk works from this table, and the two
// proofs below hold it to the weather's own rules.
pub table needs(deed: Deed, setting: Setting, season: Season) -> Bool {
  :rain or :breeze or :snow or :open_vent | :open        | _       => true
  :dry or :warmth or :sunshine or :shut_vent | :shut     | _       => true
  :warmth or :lit_furnace                 | :lit         | _       => true
  :rain                                   | :lit         | :winter => true
  :sunshine or :breeze or :snow or :cold_furnace | :cold | _       => true
  _                                       | _            | _       => false
}

spec fn achieves(levers: Levers, deed: Deed, season: Season, cloud: Cloud) -> Bool {
  deed.is_done(levers, weather_of(season, cloud, levers))
}

// The table lists nothing that a deed could do without.
pub proof fn needs_are_real(deed: Deed, season: Season, cloud: Cloud, levers: Levers) {
  require achieves(levers, deed, season, cloud)
  claim every setting: Setting {
    if needs(deed, setting, season) { levers.has(setting) }
  }
}

// The table leaves nothing out: if a deed can be done today at all, meeting its needs does it.
pub proof fn needs_are_enough(
  deed: Deed,
  season: Season,
  cloud: Cloud,
  working: Levers,
  levers: Levers,
) {
  require achieves(working, deed, season, cloud)
  require every setting: Setting {
    if needs(deed, setting, season) { levers.has(setting) }
  }

  claim achieves(levers, deed, season, cloud)
}

pub table is_in_season(deed: Deed, season: Season) -> Bool {
  :snow   | :winter => true
  :snow   | _       => false
  :breeze | :winter => false
  _       | _       => true
}

// The deed is owed on the deadline itself, on any one day by then, or on every day until then.
pub table Timing | title: Str          | phrase: Str {
  on_day         | "On"                | "on"
  by_day         | "By"                | "by"
  daily          | "Every day through" | "every day through"
}

// Weather that a condition can wait for.
pub table Omen | phrase: Str {
  rain         | "rain falls on"
  thunder      | "thunder breaks over"
  sunshine     | "the sun shines on"
  frost        | "frost comes to"
}

pub fn Omen.is_seen_in(self, weather: Weather) -> Bool {
  match self {
    :rain => weather.sky == :rain
    :thunder => weather.sky == :thunder
    :sunshine => weather.sky == :sunshine
    :frost => weather.air == :freezing
  }
}

// `kept` and `broken` name an earlier promise by its number.
pub type Condition = weather(omen: Omen, village: Village) | kept(number: Int) | broken(number: Int)

pub fn Condition.promise_number(self) -> Int? {
  match self {
    :weather(_, _) => none
    :kept(number) | :broken(number) => number
  }
}

pub data Terms { deed: Deed, timing: Timing, deadline: Day, condition: Condition? = none }
