// The rules of the hall as the Handbook and README.md give them. Claims measure the game against
// these, so nothing here calls the game's code, however alike the two may look: a slip in a shared
// helper would change both sides of a claim at once.
import ./hall { Bay, ByBay, Levers, Setting, Village }
import ./promise { Ending, Played, Pledge, Promise, Status }
import ./terms { Condition, Deed, Omen }

spec fn is_winter(day: Int) -> Bool { day >= 19 }

pub spec fn in_bay<T: Copy + Owned>(bay: Bay, all: ByBay<T>) -> T {
  if bay == :west { all.west } else if bay == :middle { all.middle } else { all.east }
}

// The Handbook's recipe for each deed.
pub spec fn does(deed: Deed, day: Int, cloud: Int, levers: Levers) -> Bool {
  Levers { is_open, is_lit } = levers
  match deed {
    :rain => is_open and cloud >= 3 and (is_lit or not is_winter(day))
    :dry => not is_open and cloud <= 5
    :warmth => is_lit and not is_open
    :sunshine => not is_open and not is_lit and cloud <= 2
    :breeze => is_open and not is_lit and not is_winter(day)
    :snow => is_winter(day) and is_open and cloud >= 3 and not is_lit
    :open_vent => is_open
    :shut_vent => not is_open
    :lit_furnace => is_lit
    :cold_furnace => not is_lit
  }
}

// How a bay's levers start a morning. The vent is as pencilled, and so is the furnace, unless those
// that are pencilled to the west of it would take all the coal.
pub spec fn as_pencilled(bay: Bay, pencilled: ByBay<Levers>, coal: Int) -> Levers {
  wanted = in_bay(bay, pencilled)
  ahead = Bay.all.count(other => Int(other) < Int(bay) and in_bay(other, pencilled).is_lit)
  Levers { is_open: wanted.is_open, is_lit: wanted.is_lit and ahead < coal }
}

// A deed counts only in the bay where the promise's holder lives.
pub spec fn was_done(pledge: Pledge, played: Played) -> Bool {
  bay = pledge.holder.village.bay
  does(pledge.terms.deed, played.day, in_bay(bay, played.clouds), in_bay(bay, played.levers))
}

pub spec fn was_seen(omen: Omen, village: Village, played: Played) -> Bool {
  cloud = in_bay(village.bay, played.clouds)
  levers = in_bay(village.bay, played.levers)
  match omen {
    :rain => does(:rain, played.day, cloud, levers)
    :sunshine => does(:sunshine, played.day, cloud, levers)
    :thunder => cloud == 6 and not levers.is_open
    :frost => is_winter(played.day) and not levers.is_lit
  }
}

// A promise is due on the day that it names, or on the next if it has had grace.
pub spec fn due_day(promise: Promise) -> Int {
  named = promise.pledge.terms.deadline
  if promise.has_grace { named + 1 } else { named }
}

// Whether the deed can't be left undone on this day. One that's promised by a day can wait until
// the last.
pub spec fn is_owed(promise: Promise, day: Int) -> Bool {
  match promise.pledge.terms.timing {
    :on_day | :by_day => day == due_day(promise)
    :daily => day <= due_day(promise)
  }
}

pub spec fn is_broken_by(promise: Promise, played: Played) -> Bool {
  promise.status == :active
    and is_owed(promise, played.day)
    and not was_done(promise.pledge, played)
}

// How a day leaves a promise that was active that morning.
spec fn verdict(promise: Promise, played: Played) -> Status {
  (kept, broken) = (Status.ended(:kept, played.day), Status.ended(:broken, played.day))
  is_done = was_done(promise.pledge, played)
  has_days_left = played.day < due_day(promise)
  match promise.pledge.terms.timing {
    :on_day => if has_days_left { :active } else if is_done { kept } else { broken }
    :by_day => if is_done { kept } else if has_days_left { :active } else { broken }
    :daily => if not is_done { broken } else if has_days_left { :active } else { kept }
  }
}

// `older` has the promises that were made before the one with this condition, as the day leaves
// them.
spec fn has_come_true(condition: Condition?, played: Played, older: [Promise]) -> Bool {
  match condition {
    some(:weather(omen, village)) => was_seen(omen, village, played)
    some(:kept(number)) => has_ended_as(:kept, number, older)
    some(:broken(number)) => has_ended_as(:broken, number, older)
    none => false
  }
}

spec fn has_ended_as(ending: Ending, number: Int, promises: [Promise]) -> Bool {
  any named in promises {
    named.number == number and named.status is :ended(how, _) and how == ending
  }
}

pub spec fn can_yet_come_true(condition: Condition?, older: [Promise]) -> Bool {
  match condition {
    some(:weather(_, _)) => true
    some(:kept(number) | :broken(number)) => any named in older {
      named.number == number and named.status is :waiting | :active
    }
    none => false
  }
}

// A promise that's set off isn't judged until the next day. One that isn't set off lapses as soon
// as the promise that it hangs on has ended otherwise, or else on the eve of its deadline.
pub spec fn after_day(promise: Promise, played: Played, older: [Promise]) -> Promise {
  (condition, deadline) = (promise.pledge.terms.condition, due_day(promise))
  match promise.status {
    :ended(_, _) => promise
    :active => Promise { ..promise, status: verdict(promise, played) }
    :waiting if has_come_true(condition, played, older) => Promise {
      ..promise,
      status: :active,
      triggered_on: played.day,
    }
    :waiting if can_yet_come_true(condition, older) and played.day < deadline - 1 => promise
    :waiting => Promise { ..promise, status: :ended(:never_triggered, played.day) }
  }
}

// Whether `evening` is just what playing this day makes of the morning's promises.
pub spec fn are_settled(morning: [Promise], evening: [Promise], played: Played) -> Bool {
  evening.size == morning.size
    and every i, promise in morning { evening[i] == after_day(promise, played, evening[..i]) }
}

// Whether `now` adds just this pledge, made on this day. It binds at once unless it has a
// condition.
pub spec fn is_entered(before: [Promise], now: [Promise], pledge: Pledge, day: Int) -> Bool {
  if now.size != before.size + 1 { return false }
  made = now[before.size]
  now[..before.size] == before
    and made.pledge == pledge
    and made.made_on == day
    and made.triggered_on is none
    and not made.has_grace
    and made.status == (if pledge.terms.condition is none { Status.active } else { :waiting })
}

// Each village lets the steward off one open promise in a reign.
pub spec fn may_be_released(promise: Promise, promises: [Promise]) -> Bool {
  promise.status is :waiting | :active and every other in promises {
    if other.status is :ended(:released, _) {
      other.pledge.holder.village != promise.pledge.holder.village
    }
  }
}

// Whether the promise with this number was open and is released on this day, and nothing else is
// changed.
pub spec fn is_released(before: [Promise], now: [Promise], number: Int, day: Int) -> Bool {
  now.size == before.size and 1 <= number <= before.size and every i, promise in before {
    if promise.number == number {
      promise.status is :waiting | :active and is_ended(promise, now[i], :released, day)
    } else {
      now[i] == promise
    }
  }
}

// The almanac runs to the end of next season, or of the year.
spec fn is_in_almanac(day: Int, today: Int) -> Bool {
  day <= 24 and (day - 1) / 6 <= (today - 1) / 6 + 1
}

pub spec fn may_have_grace(promise: Promise, today: Int) -> Bool {
  promise.status == :active
    and promise.pledge.terms.timing is :on_day | :by_day
    and not promise.has_grace
    and is_in_almanac(due_day(promise) + 1, today)
}

// Whether the promise with this number is due one day later, and nothing else is changed.
pub spec fn is_graced(before: [Promise], now: [Promise], number: Int) -> Bool {
  now.size == before.size and 1 <= number <= before.size and every i, promise in before {
    if promise.number == number {
      due_day(now[i]) == due_day(promise) + 1 and promise == Promise { ..now[i], has_grace: false }
    } else {
      now[i] == promise
    }
  }
}

// Whether `now` is what leaving office on this day makes of the promises.
pub spec fn are_ended_by_leaving_office(before: [Promise], now: [Promise], day: Int) -> Bool {
  now.size == before.size and every i, promise in before {
    match promise.status {
      :active => is_ended(promise, now[i], :broken, day)
      :waiting => is_ended(promise, now[i], :never_triggered, day)
      :ended(_, _) => now[i] == promise
    }
  }
}

spec fn is_ended(before: Promise, now: Promise, ending: Ending, day: Int) -> Bool {
  :ended(how, ended_on) = now.status else return false
  how == ending and ended_on == day and now == Promise { ..before, status: now.status }
}

// The settings that a deed's recipe names, whether or not the cloud and the season allow it.
spec fn calls_for(deed: Deed, setting: Setting, day: Int) -> Bool {
  match deed {
    :rain => setting == :open or (setting == :lit and is_winter(day))
    :warmth => setting is :shut | :lit
    :sunshine => setting is :shut | :cold
    :breeze | :snow => setting is :open | :cold
    :open_vent => setting == :open
    :dry | :shut_vent => setting == :shut
    :lit_furnace => setting == :lit
    :cold_furnace => setting == :cold
  }
}

// Whether a promise is active, and demands this setting in this bay on this day.
pub spec fn insists_on(promise: Promise, bay: Bay, setting: Setting, day: Int) -> Bool {
  Pledge { holder, terms, .. } = promise.pledge
  promise.status == :active
    and holder.village.bay == bay
    and is_owed(promise, day)
    and calls_for(terms.deed, setting, day)
}

// Whether `a` demands this setting, and `b` the opposite.
pub spec fn are_at_odds(a: Promise, b: Promise, bay: Bay, setting: Setting, day: Int) -> Bool {
  contrary: Setting = match setting {
    :open => :shut
    :shut => :open
    :lit => :cold
    :cold => :lit
  }

  insists_on(a, bay, setting, day) and insists_on(b, bay, contrary, day)
}

pub spec fn are_opposed(a: Promise, b: Promise, day: Int) -> Bool {
  any setting: Setting { are_at_odds(a, b, a.pledge.holder.village.bay, setting, day) }
}
