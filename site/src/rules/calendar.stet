// A reign lasts one year, of four short seasons.

pub const season_length = 6
pub const last_day = 24

pub type Day = Int where 1 <= it <= last_day

// `damp` is how much cloud gathers by itself over each bay in a night.
pub table Season | title: Str | damp: Int {
  spring         | "Spring"   | 1
  summer         | "Summer"   | 0
  autumn         | "Autumn"   | 2
  winter         | "Winter"   | 1
}

pub table season_of(day: Day) -> Season {
  1..=6   => :spring
  7..=12  => :summer
  13..=18 => :autumn
  else    => :winter
}

pub fn day_of_season(day: Day) -> Int { (day - 1) % season_length + 1 }

pub fn end_of_season(day: Day) -> Day { day + season_length - day_of_season(day) }

// Nobody in the hall plans beyond the end of next season.
pub table horizon(today: Day) -> Day {
  1..=6  => 12
  7..=12 => 18
  else   => last_day
}

pub table ordinal(number: Int) -> Text {
  1    => "1st"
  2    => "2nd"
  3    => "3rd"
  else => "{number}th"
}

pub fn date(day: Day) -> Text { "{ordinal(day_of_season(day))} of {season_of(day).title}" }

expect date(1) == "1st of Spring" and date(6) == "6th of Spring"
expect date(8) == "2nd of Summer" and date(15) == "3rd of Autumn"
expect date(19) == "1st of Winter" and date(24) == "6th of Winter"
expect horizon(6) == 12 and horizon(7) == 18 and horizon(13) == 24
