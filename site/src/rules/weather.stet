// A bay's weather follows from the season, the morning's cloud and its two levers. Steam only joins
// the cloud overnight, so rain has to be brewed at least a day ahead.
import random
import ./calendar { Day, Season }
import ./hall { ByBay, Levers, by_bay }

pub const heavy_cloud = 3
pub const full_cloud = 6
pub const steam = 2

pub type Cloud = Int where 0 <= it <= full_cloud

// `hardship` is the loyalty that a day of it costs in each of the bay's villages.
pub table Sky | title: Str | hardship: Int {
  sunshine    | "Sunshine" | 0
  haze        | "Haze"     | 0
  overcast    | "Overcast" | 0
  mist        | "Mist"     | 1
  rain        | "Rain"     | 0
  snow        | "Snow"     | 0
  thunder     | "Thunder"  | 5
}

pub table Air | hardship: Int {
  freezing    | 2
  breezy      | 0
  mild        | 0
  warm        | 0
}

pub data Weather { sky: Sky, air: Air }

pub fn Weather.hardship(self) -> Int { @sky.hardship + @air.hardship }

pub fn Weather.summary(self) -> Text { "{@sky.title}, {@air.name}" }

table air_of(season: Season, is_open: Bool, is_lit: Bool) -> Air {
  _       | false | true  => :warm
  :winter | _     | false => :freezing
  _       | true  | false => :breezy
  _       | _     | _     => :mild
}

fn sky_of(cloud: Cloud, levers: Levers, air: Air) -> Sky {
  if levers.is_open {
    if cloud < heavy_cloud { return :mist }
    return if air == :freezing { :snow } else { :rain }
  }

  if cloud == full_cloud { return :thunder }
  if cloud >= heavy_cloud { return :overcast }
  if levers.is_lit { :haze } else { :sunshine }
}

pub fn weather_of(season: Season, cloud: Cloud, levers: Levers) -> Weather {
  air = air_of(season, levers.is_open, levers.is_lit)
  Weather { sky: sky_of(cloud, levers, air), air }
}

pub type Wind = still | eastward | westward

// The first two nights are still, so that a new steward can learn the levers.
pub fn wind_on(seed: Int, night: Day) -> Wind {
  if night <= 2 { return :still }
  var rng = random.stream(seed, night)
  match rng.below(5) {
    0 => :eastward
    1 => :westward
    else => :still
  }
}

// An open vent or a thunderstorm spends the day's cloud before the night adds to it.
fn gathered(season: Season, cloud: Cloud, levers: Levers) -> Cloud {
  left = if levers.is_open or cloud == full_cloud { 0 } else { cloud }
  min(left + season.damp + (if levers.is_lit { steam } else { 0 }), full_cloud)
}

// A wind moves each cloud one bay along, and they pile up against the far wall.
fn drifted(clouds: ByBay<Cloud>, wind: Wind) -> ByBay<Cloud> {
  ByBay { west, middle, east } = clouds
  match wind {
    :still => clouds
    :eastward => ByBay { west: 0, middle: west, east: min(middle + east, full_cloud) }
    :westward => ByBay { west: min(west + middle, full_cloud), middle: east, east: 0 }
  }
}

pub fn clouds_after_night(
  season: Season,
  clouds: ByBay<Cloud>,
  levers: ByBay<Levers>,
  wind: Wind,
) -> ByBay<Cloud> {
  drifted(by_bay(bay => gathered(season, clouds.at(bay), levers.at(bay))), wind)
}
