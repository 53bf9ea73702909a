// Small values that the rules' tests build on.
import random { Rng }
import ../rules/calendar { Day }
import ../rules/hall { Levers, by_bay }
import ../rules/people { Person }
import ../rules/promise { Played, Pledge }
import ../rules/terms { Condition, Deed, Terms, Timing }
import ../rules/weather { Cloud }

pub fn pledge(
  holder: Person,
  deed: Deed,
  timing: Timing,
  deadline: Day,
  condition: Condition? = none,
) -> Pledge {
  Pledge { holder, terms: Terms { deed, timing, deadline, condition }, words: "I will.", worth: 6 }
}

pub fn day_with(day: Day, cloud: Cloud, levers: Levers) -> Played {
  Played { day, clouds: by_bay(_ => cloud), levers: by_bay(_ => levers) }
}

pub fn rainy(day: Day) -> Played { day_with(day, 4, Levers { is_open: true, is_lit: true }) }

pub fn sunny(day: Day) -> Played { day_with(day, 0, Levers {}) }

pub fn pick<T: Copy + Owned>(edit rng: Rng, items: [T]) -> T { items[rng.below(items.size)] }
