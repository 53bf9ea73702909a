// The clerk reads the ledger for promises that pull one lever both ways.
import ./calendar { Day, horizon }
import ./charter { are_at_odds, are_opposed, does, due_day, insists_on, is_owed, was_done }
import ./hall { Bay, Levers, Setting, opposite }
import ./promise { Played, Promise }
import ./reign { Reign }
import ./weather { Cloud }

// On `day`, the promise numbered `first` needs `setting`, and `second` needs the opposite. It isn't
// certain while either of them is still waiting for its condition.
pub data Clash { day: Day, bay: Bay, setting: Setting, first: Int, second: Int, is_certain: Bool }

fn clash_between(a: Promise, b: Promise, day: Day) -> Clash? {
  if a.bay() != b.bay() { return none }
  setting =
    try Setting.all.first_where(one => a.demands(one, day) and b.demands(opposite(one), day))
  is_certain = a.status == :active and b.status == :active
  Clash { day, bay: a.bay(), setting, first: a.number, second: b.number, is_certain }
}

spec fn warns_of(clashes: [Clash], a: Promise, b: Promise, day: Day) -> Bool {
  any clash in clashes {
    clash.is_certain and clash.day == day and clash.first == a.number and clash.second == b.number
  }
}

pub spec fn misses_none(clashes: [Clash], promises: [Promise], day: Day) -> Bool {
  every j, b in promises {
    every a in promises[..j] {
      if are_opposed(a, b, day) { warns_of(clashes, a, b, day) }
    }
  }
}

// A clash has to be right in every part: its day, its bay, its lever, and who wants that which way.
pub spec fn is_real(clash: Clash, promises: [Promise], day: Day) -> Bool {
  clash.day == day and any a in promises {
    any b in promises {
      a.number == clash.first
        and b.number == clash.second
        and are_at_odds(a, b, clash.bay, clash.setting, day)
    }
  }
}

// Returns the clashes of `promise` with the `earlier` ones.
pub fn clashes_with(earlier: [Promise], promise: Promise, day: Day) -> List<Clash> {
  claim every other in earlier {
    if are_opposed(other, promise, day) { warns_of(result, other, promise, day) }
  }

  earlier.filter_map(other => clash_between(other, promise, day))
}

pub fn clashes_on(promises: [Promise], day: Day) -> List<Clash> {
  claim misses_none(result, promises, day)
  claim every clash in result {
    if clash.is_certain { is_real(clash, promises, day) }
  }

  var clashes = List<Clash>()
  for at, promise in promises { clashes.extend(clashes_with(promises[..at], promise, day)) }

  clashes
}

// Returns the clashes that this promise has with other active ones on the day that it's due.
pub fn clashes_when_due(promises: [Promise], number: Int) -> List<Clash> {
  require 1 <= number <= promises.size

  spec day = due_day(promises[number - 1])
  claim every j, b in promises {
    every a in promises[..j] {
      if (a.number == number or b.number == number) and are_opposed(a, b, day) {
        warns_of(result, a, b, day)
      }
    }
  }

  claim every clash in result {
    (clash.first == number or clash.second == number) and is_real(clash, promises, day)
  }

  clashes_on(promises, promises[number - 1].deadline())
    .filter(clash => clash.is_certain and (clash.first == number or clash.second == number))
}

// Returns the first clash of each pair of active promises, from today on.
pub fn clashes_ahead(reign: Reign) -> List<Clash> {
  claim misses_none(result, reign.ledger.promises, reign.day)
  claim every clash in result {
    clash.day >= reign.day and is_real(clash, reign.ledger.promises, clash.day)
  }

  var found = List<Clash>()
  for day in reign.day..=horizon(reign.day) {
    clashes = clashes_on(reign.ledger.promises, day)
    for at, clash in clashes {
      // Today comes first, so none of its clashes is skipped as a repeat of another day's.
      invariant if day > reign.day { misses_none(found, reign.ledger.promises, reign.day) }
      invariant if day == reign.day {
        every known in found { known.is_certain and known.day == day }
      }

      invariant every seen in clashes[..at] {
        if seen.is_certain {
          any known in found { known.first == seen.first and known.second == seen.second }
        }
      }

      is_known = found.any(known => known.first == clash.first and known.second == clash.second)
      if clash.is_certain and not is_known { found.push(clash) }
    }
  }

  found
}

// The clerk never cries wolf: if she warns of two promises, no levers and no cloud could do both.
pub proof fn no_warning_is_idle(a: Promise, b: Promise, played: Played) {
  require are_opposed(a, b, played.day)
  claim not (was_done(a.pledge, played) and was_done(b.pledge, played))
}

spec fn is_demanded(promises: [Promise], bay: Bay, setting: Setting, day: Day) -> Bool {
  any promise in promises { insists_on(promise, bay, setting, day) }
}

// The harm to rule out is a trap: a day on which the clerk is silent, and yet keeping one promise
// means breaking another. So when she's silent, one way of setting a bay's levers does every deed
// that's due there and that could be done at all.
pub proof fn silence_is_safe(
  promises: [Promise],
  day: Day,
  cloud: Cloud,
  at: Int,
  working: Levers,
) {
  require 0 <= at < promises.size

  spec promise = promises[at]
  spec deed = promise.pledge.terms.deed
  spec bay = promise.pledge.holder.village.bay
  spec shared = Levers {
    is_open: is_demanded(promises, bay, :open, day),
    is_lit: is_demanded(promises, bay, :lit, day),
  }

  require every clash in clashes_on(promises, day) { not clash.is_certain }
  require promise.status == :active and is_owed(promise, day)
  require does(deed, day, cloud, working)

  claim does(deed, day, cloud, shared)
}
