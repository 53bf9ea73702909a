// The rules of the hall as the Handbook and README.md give them. Claims measure the game against
// these, so nothing here calls the game's code, however alike the two may look: a slip in a shared
// helper would change both sides of a claim at once.
import ./hall { Bay, ByBay, Levers, Village }
import ./promise { Played, Pledge }
import ./terms { Deed, Omen, Terms }

spec fn is_winter(day: Int) -> Bool { day >= 19 }

pub spec fn in_bay<T: Copy + Owned>(bay: Bay, all: ByBay<T>) -> T {
  if bay == :west { all.west } else if bay == :middle { all.middle } else { all.east }
}

// The Handbook's recipe for each deed.
pub spec fn does(deed: Deed, day: Int, cloud: Int, levers: Levers) -> Bool {
  Levers { is_open, is_lit } = levers
  match deed {
    :rain => is_open and cloud >= 3 and (is_lit or not is_winter(day))
    :dry => not is_open and cloud <= 5
    :warmth => is_lit and not is_open
    :sunshine => not is_open and not is_lit and cloud <= 2
    :breeze => is_open and not is_lit and not is_winter(day)
    :snow => is_winter(day) and is_open and cloud >= 3 and not is_lit
    :open_vent => is_open
    :shut_vent => not is_open
    :lit_furnace => is_lit
    :cold_furnace => not is_lit
  }
}

// A deed counts only in the bay where the promise's holder lives.
pub spec fn was_done(pledge: Pledge, played: Played) -> Bool {
  bay = pledge.holder.village.bay
  does(pledge.terms.deed, played.day, in_bay(bay, played.clouds), in_bay(bay, played.levers))
}

pub spec fn was_seen(omen: Omen, village: Village, played: Played) -> Bool {
  cloud = in_bay(village.bay, played.clouds)
  levers = in_bay(village.bay, played.levers)
  match omen {
    :rain => does(:rain, played.day, cloud, levers)
    :sunshine => does(:sunshine, played.day, cloud, levers)
    :thunder => cloud == 6 and not levers.is_open
    :frost => is_winter(played.day) and not levers.is_lit
  }
}

// Whether the deed can't be left undone on this day. One that's promised by a day can wait until
// the last.
pub spec fn is_owed(terms: Terms, day: Int) -> Bool {
  match terms.timing {
    :on_day | :by_day => day == terms.deadline
    :daily => day <= terms.deadline
  }
}
