// A promise starts on the first day that it binds. For one with a condition, that's the morning
// after the condition comes true. Three functions say how early that could be, and each rules out
// more than the one before, so don't use one in place of another.
//
// - To decide whether a draft may be sealed, use `earliest_deadline`.
// - To tell the steward that a promise is bound to lapse, use `earliest_start_by_dates`.
// - To advise on a draft, use `Foresight.earliest_start`, which adds the clouds, winds and coal.
import ./calendar { Day }
import ./ledger { Ledger }
import ./promise { Promise }
import ./terms { Condition, Terms }

// Returns the first deadline that a promise may be sealed with, or none if its condition names one
// that isn't open. It looks no further up the chain than that, so it allows some that must lapse.
pub fn earliest_deadline(terms: Terms, ledger: Ledger) -> Int? {
  today = ledger.days_played + 1
  condition = terms.condition else return today
  number = condition.promise_number() else return today + 1
  parent = try ledger.find(number)
  if not parent.is_open() { return none }

  parent_start = if parent.status == :waiting { today + 1 } else { today }
  first_day_met(condition, parent, parent_start) + 1
}

// Follows the whole chain by its endings and dates alone, as if any weather could be had on any
// day. It returns none if even that couldn't start the promise in time.
pub fn earliest_start_by_dates(promise: Promise, promises: [Promise], today: Day) -> Day? {
  start_of(promise, today, condition => {
    parent = promise.parent_in(promises) else return today
    first_day_met(condition, parent, try earliest_start_by_dates(parent, promises, today))
  })
}

// Returns a promise's start, given the day on which its condition would be met. That's today if
// it's active already, and none if it has ended or would lapse first.
pub fn start_of(promise: Promise, today: Day, day_met: fn(Condition) -> Int?) -> Day? {
  if promise.status == :active { return today }
  if not promise.is_open() { return none }

  met_on = try day_met(try promise.pledge.terms.condition)
  if met_on < promise.deadline() { met_on + 1 } else { none }
}

// A promise that's due by a day can be kept as soon as it starts, and a daily one can be broken.
// Any other ending has to wait for the deadline.
fn first_day_met(condition: Condition, parent: Promise, parent_start: Int) -> Int {
  timing = parent.pledge.terms.timing
  can_come_early = if condition is :kept(_) { timing == :by_day } else { timing == :daily }
  if can_come_early { parent_start } else { parent.deadline() }
}
