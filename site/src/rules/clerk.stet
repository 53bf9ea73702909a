// The clerk reads the ledger for promises that pull one lever both ways.
import ./calendar { Day, season_of }
import ./hall { Bay, Levers, Setting, opposite }
import ./promise { Promise }
import ./terms { achieves, needs }
import ./weather { Cloud }

// On `day`, the promise numbered `first` needs `setting`, and `second` needs the opposite. It isn't
// certain while either of them is still waiting for its condition.
pub data Clash { day: Day, bay: Bay, setting: Setting, first: Int, second: Int, is_certain: Bool }

fn clash_between(a: Promise, b: Promise, day: Day) -> Clash? {
  if a.bay() != b.bay() { return none }
  setting =
    try Setting.all.first_where(one => a.demands(one, day) and b.demands(opposite(one), day))
  is_certain = a.status == :active and b.status == :active
  Clash { day, bay: a.bay(), setting, first: a.number, second: b.number, is_certain }
}

pub spec fn are_opposed(a: Promise, b: Promise, day: Day) -> Bool {
  a.status == :active and b.status == :active and a.bay() == b.bay() and any setting: Setting {
    a.demands(setting, day) and b.demands(opposite(setting), day)
  }
}

pub spec fn warns_of(clashes: [Clash], a: Promise, b: Promise) -> Bool {
  any clash in clashes {
    clash.is_certain and clash.first == a.number and clash.second == b.number
  }
}

spec fn is_real(clash: Clash, promises: [Promise], day: Day) -> Bool {
  any a in promises {
    any b in promises {
      a.number == clash.first and b.number == clash.second and are_opposed(a, b, day)
    }
  }
}

// Returns the clashes of `promise` with the `earlier` ones.
pub fn clashes_with(earlier: [Promise], promise: Promise, day: Day) -> List<Clash> {
  claim every other in earlier {
    if are_opposed(other, promise, day) { warns_of(result, other, promise) }
  }

  earlier.filter_map(other => clash_between(other, promise, day))
}

pub fn clashes_on(promises: [Promise], day: Day) -> List<Clash> {
  claim every j, b in promises {
    every a in promises[..j] {
      if are_opposed(a, b, day) { warns_of(result, a, b) }
    }
  }

  claim every clash in result {
    if clash.is_certain { is_real(clash, promises, day) }
  }

  var clashes = List<Clash>()
  for at, promise in promises { clashes.extend(clashes_with(promises[..at], promise, day)) }

  clashes
}

pub fn is_demanded(promises: [Promise], bay: Bay, setting: Setting, day: Day) -> Bool {
  promises.any(
    promise => promise.status == :active and promise.bay() == bay and promise.demands(setting, day)
  )
}

// The harm to rule out is a trap: a day on which the clerk is silent, and yet keeping one promise
// means breaking another. So when she's silent, one way of setting a bay's levers does every deed
// that's due there and that could be done at all.
pub proof fn silence_is_safe(
  promises: [Promise],
  day: Day,
  cloud: Cloud,
  at: Int,
  working: Levers,
) {
  require 0 <= at < promises.size

  spec promise = promises[at]
  spec deed = promise.pledge.terms.deed
  spec shared = Levers {
    is_open: is_demanded(promises, promise.bay(), :open, day),
    is_lit: is_demanded(promises, promise.bay(), :lit, day),
  }

  require every clash in clashes_on(promises, day) { not clash.is_certain }
  require promise.status == :active and promise.is_due_on(day)
  require achieves(working, deed, season_of(day), cloud)

  claim achieves(shared, deed, season_of(day), cloud)
}
