// Every promise of a reign. No other file can write to the list, so the claims here hold whatever
// the page does.
import json { Json }
import ./calendar { Day, last_day }
import ./charter {
  after_day, are_ended_by_leaving_office, are_settled, can_yet_come_true, due_day, is_broken_by,
  is_entered, is_released, was_done,
}
import ./promise { Played, Pledge, Promise, Status }
import ./starts { earliest_deadline }

pub type DayCount = Int where 0 <= it <= last_day

pub type Ledger {
  pub readonly promises: List<Promise> = [],
  pub readonly days_played: DayCount = 0,
}
  claim every i, promise in @promises { promise.number == i + 1 }
  // Every promise comes due: none is still open once its deadline has been played.
  claim every promise in @promises { is_timely(promise, @days_played) }
  // No promise is lost or reworded, no grace is taken back, and one that has ended never changes.
  claim every method {
    @promises.size >= (old @promises).size
      and every i, before in old @promises { is_faithful(before, @promises[i]) }
  }

pub Ledger is Json

// A promise that's still waiting needs one day for its condition, and another for its deed.
spec fn is_timely(promise: Promise, days_played: Int) -> Bool {
  match promise.status {
    :waiting => due_day(promise) > days_played + 1
    :active => due_day(promise) > days_played
    :ended(_, _) => true
  }
}

pub spec fn is_faithful(before: Promise, now: Promise) -> Bool {
  now.pledge == before.pledge
    and now.made_on == before.made_on
    and (if before.has_grace { now.has_grace })
    and (if before.status is :ended(_, _) { now == before })
}

pub type LedgerError = too_soon | not_open

pub fn Ledger.new() -> Ledger { Ledger {} }

pub fn Ledger.find(self, number: Int) -> read Promise? {
  if number < 1 { return none }
  @promises.get(number - 1)
}

// Returns the promises that ended when this day was played. A release comes before that.
pub fn Ledger.settled_on(self, day: Day) -> List<Promise> {
  @promises.filter(
    promise => promise.status is :ended(how, ended_on) and ended_on == day and how != :released
  )
}

pub fn Ledger.make(edit self, take pledge: Pledge) {
  claim if fails { identical(self, old self) }
  claim if succeeds {
    is_entered(old @promises, @promises, pledge, @days_played + 1)
  }

  claim @days_played == old @days_played

  // A condition needs a day of its own, and can only name a promise that's still open.
  spec terms = (old pledge).terms
  spec today = old @days_played + 1
  claim if terms.condition is none { succeeds == (terms.deadline >= today) }
  claim if terms.condition is some(:weather(_, _)) { succeeds == (terms.deadline > today) }
  claim if succeeds and terms.condition is not none {
    terms.deadline > today and can_yet_come_true(terms.condition, old @promises)
  }

  // Any open promise can have another hung on it, for any later deadline.
  claim every named in old @promises {
    is_named =
      terms.condition == some(:kept(named.number)) or terms.condition == some(:broken(named.number))
    if is_named and named.status is :waiting | :active and terms.deadline > due_day(named) {
      succeeds
    }
  }

  earliest = earliest_deadline(pledge.terms, self) else fail LedgerError.not_open
  if pledge.terms.deadline < earliest { fail LedgerError.too_soon }
  status: Status = if pledge.terms.condition is none { :active } else { :waiting }
  @promises.push(Promise { number: @promises.size + 1, made_on: @days_played + 1, pledge, status })
}

pub fn Ledger.release(edit self, number: Int) {
  claim succeeds == (1 <= number <= @promises.size and (old @promises)[number - 1].is_open())
  claim if fails { identical(self, old self) }
  claim if succeeds {
    is_released(old @promises, @promises, number, @days_played + 1)
  }

  promise = @find(number) else fail LedgerError.not_open
  if not promise.is_open() { fail LedgerError.not_open }
  @promises[number - 1].status = :ended(:released, @days_played + 1)
}

// Whether this promise could be put off by a day, to one that's no later than `latest`.
pub fn Ledger.can_grant_grace(self, number: Int, latest: Day) -> Bool {
  promise = @find(number) else return false
  promise.status == :active
    and promise.pledge.terms.timing != :daily
    and not promise.has_grace
    and promise.deadline() < latest
}

pub fn Ledger.grant_grace(edit self, number: Int) {
  require @can_grant_grace(number, last_day)

  @promises[number - 1] = Promise { ..@promises[number - 1], has_grace: true }
}

// Promises are settled oldest first, so each condition sees how the promise that it names has
// fared.
pub fn Ledger.settle(edit self, played: Played) {
  require played.day == @days_played + 1
  claim @days_played == played.day
  claim are_settled(old @promises, @promises, played)
  claim every i, before in old @promises { is_fair(before, @promises[i], played) }

  var settled = List<Promise>()
  for at, promise in @promises {
    invariant settled.size == at
    invariant every i, now in settled { now == after_day(@promises[i], played, settled[..i]) }

    settled.push(promise.after(played, settled))
  }

  @promises = settled
  @days_played = played.day
}

// What a steward would call cheating: being blamed for a deed that was done or wasn't yet owed. And
// what a petitioner would: being told that a promise was kept when it wasn't, or that it never
// bound.
spec fn is_fair(before: Promise, now: Promise, played: Played) -> Bool {
  if before.status is :ended(_, _) { return true }
  is_done = was_done(before.pledge, played)
  was_missed = is_broken_by(before, played)
  match now.status {
    :ended(:kept, _) => before.status == :active and is_done
    :ended(:broken, _) => was_missed
    :ended(:released, _) => false
    :ended(:never_triggered, _) | :waiting => before.status == :waiting
    :active => not was_missed
  }
}

// Leaving office breaks all that the steward still owes.
pub fn Ledger.leave_office(edit self, day: Day) {
  claim every promise in @promises { not promise.is_open() }
  claim are_ended_by_leaving_office(old @promises, @promises, day)
  claim @days_played == old @days_played

  @promises = @promises.map(promise => after_leaving_office(promise, day))
}

fn after_leaving_office(promise: Promise, day: Day) -> Promise {
  match promise.status {
    :active => Promise { ..promise, status: :ended(:broken, day) }
    :waiting => Promise { ..promise, status: :ended(:never_triggered, day) }
    :ended(_, _) => promise
  }
}
