// The harm to rule out is a chronicle that lies. The charter speaks of one day at a time, and this
// file looks back over the whole diary, as a petitioner would. Every new reign is truthful, and
// every move keeps it so.
import ./charter { due_day, was_done, was_seen }
import ./promise { Promise }
import ./reign { Entry, Reign }

pub proof fn the_diary_bears_out_each_ending(reign: Reign, at: Int) {
  require is_truthful(reign) and 0 <= at < reign.ledger.promises.size

  spec promise = reign.ledger.promises[at]
  claim if promise.status is :ended(:kept, _) { was_honored(promise, reign.diary) }
  claim if promise.status is :ended(:broken, _) { not was_honored(promise, reign.diary) }
  claim if promise.status is :ended(:never_triggered, _) { not did_omen_come(promise, reign.diary) }

  // Nobody is praised or blamed for a promise whose condition never set it off.
  claim if promise.status is :ended(:kept | :broken, _) { has_bound(promise) }
}

// Whether the steward did just what the promise's sentence says, allowing for any grace.
spec fn was_honored(promise: Promise, diary: [Entry]) -> Bool {
  (first, deadline) = (first_day(promise), due_day(promise))
  match promise.pledge.terms.timing {
    :on_day => shows_deed(promise, deadline, diary)
    :by_day => any day in first..=deadline { shows_deed(promise, day, diary) }
    :daily => every day in first..=deadline { shows_deed(promise, day, diary) }
  }
}

spec fn first_day(promise: Promise) -> Int {
  if promise.triggered_on is some(day) { day + 1 } else { promise.made_on }
}

spec fn has_bound(promise: Promise) -> Bool {
  (promise.pledge.terms.condition is none) == (promise.triggered_on is none)
    and promise.made_on <= first_day(promise) <= promise.pledge.terms.deadline
}

spec fn shows_deed(promise: Promise, day: Int, diary: [Entry]) -> Bool {
  1 <= day <= diary.size and was_done(promise.pledge, diary[day - 1].played)
}

// Whether the promise waits for some weather, and that came after it was made and before its
// deadline.
spec fn did_omen_come(promise: Promise, diary: [Entry]) -> Bool {
  some(:weather(omen, village)) = promise.pledge.terms.condition else return false
  any day in promise.made_on..promise.pledge.terms.deadline {
    day <= diary.size and was_seen(omen, village, diary[day - 1].played)
  }
}

// This isn't a claim on Reign's values, since those are tested as a save is read, and any change to
// the weather would then make old saves unreadable.
pub spec fn is_truthful(reign: Reign) -> Bool {
  every promise in reign.ledger.promises { fits(promise, reign.diary, reign.phase is :over(_)) }
}

// An ending has to fit the diary so far, and also whatever days are still to be added.
spec fn fits(promise: Promise, diary: [Entry], is_over: Bool) -> Bool {
  terms = promise.pledge.terms
  has_missed_a_day = any day in first_day(promise)..=min(diary.size, due_day(promise)) {
    not shows_deed(promise, day, diary)
  }

  has_failed_early = terms.timing == :daily and has_missed_a_day
  match promise.status {
    :waiting => not promise.has_grace
      and promise.made_on <= diary.size + 1
      and not did_omen_come(promise, diary)
    :active => has_bound(promise)
      and first_day(promise) <= diary.size + 1
      and not was_honored(promise, diary)
      and not has_failed_early
    :ended(:kept, _) => has_bound(promise) and was_honored(promise, diary)
    :ended(:broken, _) => has_bound(promise)
      and not was_honored(promise, diary)
      and (is_over or diary.size >= due_day(promise) or has_failed_early)
    :ended(:never_triggered, _) => not did_omen_come(promise, diary)
      and (is_over
        or diary.size >= terms.deadline - 1
        or terms.condition is not some(:weather(_, _)))
    :ended(:released, _) => true
  }
}
