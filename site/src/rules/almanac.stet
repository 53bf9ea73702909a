// The days ahead, with what's owed in each bay.
import ./calendar { Day, horizon }
import ./charter { are_opposed, is_owed }
import ./clerk { clashes_on }
import ./hall { Bay, ByBay, by_bay }
import ./promise { Promise }
import ./reign { Reign }
import ./weather { Wind, wind_on }

pub data Slot { owed: List<Promise>, has_clash: Bool }
pub data Leaf { key day: Day, wind: Wind, slots: ByBay<Slot> }

// The almanac runs from the next day to be played to the end of next season.
pub fn almanac_days(reign: Reign) -> List<Day> {
  var days = List<Day>()
  for day in reign.ledger.days_played + 1..=horizon(reign.day) { days.push(day) }

  days
}

pub fn almanac_leaves(reign: Reign) -> List<Leaf> {
  almanac_days(reign).map(day => Leaf {
    day,
    wind: wind_on(reign.seed, day),
    slots: by_bay(bay => slot(reign, bay, day)),
  })
}

// A promise that's still waiting can't bind on the very next day to be played.
fn slot(reign: Reign, bay: Bay, day: Day) -> Slot {
  claim result.owed
    == reign.ledger.promises.filter(promise => may_be_owed(promise, bay, day, reign))
  claim result.has_clash == any a in result.owed {
    any b in result.owed { are_opposed(a, b, day) }
  }

  is_next = day == reign.ledger.days_played + 1
  owed = reign.ledger.promises.filter(promise => {
    can_bind = promise.status == :active or (promise.status == :waiting and not is_next)
    can_bind and promise.bay() == bay and promise.is_due_on(day)
  })

  Slot { owed, has_clash: clashes_on(owed, day).any(clash => clash.is_certain) }
}

spec fn may_be_owed(promise: Promise, bay: Bay, day: Day, reign: Reign) -> Bool {
  promise.pledge.holder.village.bay == bay and is_owed(promise, day) and match promise.status {
    :active => true
    :waiting => day != reign.ledger.days_played + 1
    :ended(_, _) => false
  }
}
