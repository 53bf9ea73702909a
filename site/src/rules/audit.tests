// An erratic steward plays at random. Then an auditor, who shares none of the ledger's code, reads
// the diary and works out how and when each promise should have ended.
import ../testing/stewards { erratic_stages }
import ./hall { Village }
import ./promise { Ending, Promise }
import ./reign { Reign }
import ./remarks { remark_on }
import ./terms { Condition, Terms }

fn erratic_reign(seed: Int) -> Reign { erratic_stages(seed).last() else panic("no stages") }

fn trigger_day(promise: Promise, condition: Condition, reign: Reign) -> Int? {
  for entry in reign.diary {
    day = entry.played.day
    if day < promise.made_on or day >= promise.pledge.terms.deadline { continue }
    is_met = match condition {
      :weather(omen, village) => omen.is_seen_in(entry.played.weather(village.bay))
      :kept(number) =>
        audited(reign.ledger.promises[number - 1], reign) == (Ending.kept, some(Int(day)))
      :broken(number) =>
        audited(reign.ledger.promises[number - 1], reign) == (Ending.broken, some(Int(day)))
    }

    if is_met { return day }
  }

  none
}

// Returns the ending, and the day whose weather decided it, if one did.
fn audited(promise: Promise, reign: Reign) -> (Ending, Int?) {
  if promise.status is :ended(:released, _) { return (:released, none) }

  terms = promise.pledge.terms
  var first: Int = promise.made_on
  if terms.condition is some(condition) {
    triggered = trigger_day(promise, condition, reign) else return (:never_triggered, none)
    first = triggered + 1
  }

  bay = promise.pledge.holder.village.bay
  deadline = if promise.has_grace { terms.deadline + 1 } else { terms.deadline }
  for day in first..=min(deadline, reign.diary.size) {
    played = reign.diary[day - 1].played
    is_done = terms.deed.is_done(played.levers.at(bay), played.weather(bay))
    if day == deadline {
      return (if is_done { :kept } else { :broken }, day)
    }

    if terms.timing == :by_day and is_done { return (:kept, day) }
    if terms.timing == :daily and not is_done { return (:broken, day) }
  }

  (:broken, none)
}

test "the ledger agrees with an audit of the diary" (seed: Int) {
  reign = erratic_reign(seed)
  for promise in reign.ledger.promises {
    (ending, decided_on) = audited(promise, reign)
    expect promise.status is :ended(how, day) and how == ending and (decided_on else day) == day
  }
}

test "erratic reigns reach every ending" {
  promises =
    List.filled_by(10, seed => erratic_reign(seed)).flat_map(reign => reign.ledger.promises)
  expect Ending.all.all(ending => promises.any(promise => promise.ending() == ending))
  expect promises.count(promise => promise.triggered_on is not none) > 10
}

test "erratic reigns reach every ending that can follow grace" {
  graced = List
    .filled_by(40, seed => erratic_reign(seed))
    .flat_map(reign => reign.ledger.promises.filter(promise => promise.has_grace))
  expect Ending.all.filter(ending => graced.any(promise => promise.ending() == ending))
    == [:kept, :broken, :released]
}

// Whether a reader of the chronicle would find that the promise's condition came true in time.
fn is_seen_to_come_true(promise: Promise, reign: Reign) -> Bool {
  Terms { condition: some(condition), deadline, .. } = promise.pledge.terms else return false
  number = condition.promise_number() else return trigger_day(promise, condition, reign) is not none
  reign.ledger.promises[number - 1].status is :ended(how, day)
    and day < deadline
    and (condition, how) is (:kept(_), :kept) | (:broken(_), :broken)
}

test "whoever speaks of a lapsed promise agrees with the rest of the chronicle" (seed: Int) {
  for stage in erratic_stages(seed) {
    var reign = copy stage
    if reign.phase == :morning { reign.abdicate() }
    for promise in reign.ledger.promises {
      if promise.ending() != :never_triggered { continue }
      denies_it = remark_on(
        promise, reign.ledger,
      ).comment is "It never came to that, so we’re square." | "What a useful little word “if” is."
      expect denies_it != is_seen_to_come_true(promise, reign)
    }
  }
}

// What a village gains or loses by the promises that were made, graced or ended between two stages.
fn earnings(village: Village, before: Reign, now: Reign) -> Int {
  var total = 0
  for i, promise in now.ledger.promises {
    worth = Int(promise.pledge.worth)
    is_theirs = promise.pledge.holder.village == village
    if i >= before.ledger.promises.size and is_theirs { total += worth }
    if is_theirs and promise.has_grace and not before.ledger.promises[i].has_grace { total -= 3 }
    :ended(how, _) = promise.status else continue
    if before.ledger.promises[i].status is :ended(_, _) { continue }

    total += match how {
      :broken => if is_theirs { -2 * worth - 3 } else { -1 }
      _ if not is_theirs => 0
      :kept => 2
      :released => -worth - 2
      :never_triggered => if promise.pledge.is_hedged { -worth - 4 } else { -worth }
    }
  }

  total
}

fn audited_loyalty(village: Village, before: Reign, now: Reign) -> Int {
  var loyalty: Int = before.loyalties.at(village)
  if now.diary.get(before.diary.size) is some(entry) {
    unheard = before.audience.count(petition => petition.person.village == village)
    weather = entry.played.weather(village.bay)
    loyalty = max(loyalty - 3 * unheard, 0)
    if weather.sky == :mist { loyalty -= 1 }
    if weather.air == :freezing { loyalty -= 2 }
    if weather.sky == :thunder { loyalty -= 5 }
  }

  (loyalty + earnings(village, before, now)).clamp(0, 100)
}

fn expect_fair_loyalties(before: Reign, now: Reign) {
  for village in Village.all {
    expect now.loyalties.at(village) == audited_loyalty(village, before, now)
  }
}

test "each promise is paid for once as it's made, and once as it ends" (seed: Int) {
  stages = erratic_stages(seed)
  for i in 1..stages.size { expect_fair_loyalties(stages[i - 1], stages[i]) }
}

test "abdicating on any morning pays for just the promises that were still open" (seed: Int) {
  for before in erratic_stages(seed) {
    if before.phase != :morning { continue }
    var now = copy before
    now.abdicate()
    expect_fair_loyalties(before, now)
  }
}
