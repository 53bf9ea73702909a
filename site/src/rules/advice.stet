// What the steward is told about a promise before sealing it.
import ./bargain { deed_worth }
import ./calendar { Day, date, end_of_season, season_of }
import ./clerk { Clash, clashes_with }
import ./foresight { Foresight, Starts }
import ./hall { Bay }
import ./petitions { Petition }
import ./promise { Promise }
import ./reign { Reign }
import ./starts { earliest_deadline }
import ./terms { Terms, is_in_season }
import ./weather { wind_on }
import ./wording { opposed_needs }

// Returns why these terms can't be sealed, if they can't.
pub fn objection(reign: Reign, petition: Petition, terms: Terms) -> Text? {
  earliest = earliest_deadline(terms, reign.ledger)
    else return "That promise has ended. Choose another condition."
  if terms.deadline < earliest {
    return "That condition can’t come true in time. Choose a later deadline."
  }

  if reign.draft(petition, terms) is not none { return none }

  name = petition.person.full_name
  if deed_worth(petition.ask, terms) == 0 { return "{name} has no use for that deed." }
  "{name} won’t take that. Come closer to what was asked."
}

// The clerk seals the promise in a copy of the reign, and reports what she finds there.
pub fn cautions(reign: Reign, petition: Petition, terms: Terms) -> List<Text> {
  var trial = copy reign
  trial.seal(petition, terms) catch _ { return [] }
  promise = trial.ledger.promises[reign.ledger.promises.size]
  foresight = Foresight(reign, promise)
  starts = foresight.starts(promise)
    else return ["That condition can’t come true in time, so this would never be triggered."]

  var notes =
    first_clashes(reign, promise, foresight).map(clash => clash_caution(clash, trial, foresight))
  if obstacle(trial, promise, starts, foresight) is some(note) { notes.push(note) }
  notes
}

// Returns the earliest clash with each of the other promises.
fn first_clashes(reign: Reign, promise: Promise, foresight: Foresight) -> List<Clash> {
  promises = reign.ledger.promises
  var found = List<Clash>()
  for day in reign.day..=promise.pledge.terms.deadline {
    for clash in clashes_with(promises, promise, day) {
      other = promises[clash.first - 1]
      if not foresight.can_bind_together(other, promise, day) { continue }
      if not found.any(known => known.first == clash.first) { found.push(clash) }
    }
  }

  found
}

fn way_out(clash: Clash, trial: Reign, foresight: Foresight) -> Text {
  if not clash.is_certain { return " It all hangs on a condition." }

  promises = trial.ledger.promises
  pair = [clash.first, clash.second].map(number => promises[number - 1])
  if pair.any(promise => promise.pledge.terms.timing == :daily) { return "" }

  has_spare_day =
    pair.any(promise => foresight.first_day_kept(promise) is some(day) and day < clash.day)
  if has_spare_day { " You could do one of them sooner." } else { "" }
}

fn clash_caution(clash: Clash, trial: Reign, foresight: Foresight) -> Text {
  needs = opposed_needs(clash, trial.ledger, "this")
  "On the {date(clash.day)}, {needs}{way_out(clash, trial, foresight)}"
}

fn obstacle(trial: Reign, promise: Promise, starts: Starts, foresight: Foresight) -> Text? {
  terms = promise.pledge.terms
  if is_out_of_season(terms, starts) { return "{terms.deed.title} is out of season then." }

  if coal_shortage(trial, promise) is some(note) { return note }
  if sweeping_wind(trial, promise, starts.earliest) is some(note) { return note }
  if foresight.first_day_kept(promise) is not none { return none }
  if terms.deadline == trial.day { return "That can’t be done today, with the cloud as it is." }

  when = if terms.timing == :daily { "every day" } else { "in time" }
  "That can’t be done {when}, with the cloud and the coal as they are."
}

// Counts only up to the next tithe, since its size isn't known yet.
fn coal_shortage(trial: Reign, promise: Promise) -> Text? {
  if sacks_needed([promise], promise.bay(), trial.day) == 0 { return none }
  needed = Bay.all.sum(bay => sacks_needed(trial.ledger.promises, bay, trial.day))
  if needed <= trial.coal { return none }

  sacks = needed.with_noun("sack", "sacks")
  "Your promises would need at least {sacks} of coal this season, and you have {trial.coal}."
}

fn sacks_needed(promises: [Promise], bay: Bay, today: Day) -> Int {
  active = promises.filter(promise => promise.status == :active and promise.bay() == bay)
  var sacks = 0
  for day in today..=end_of_season(today) {
    due = active.filter(promise => promise.demands(:lit, day))

    // A promise that's due by a day can share any earlier day's fire.
    if due.any(promise => promise.pledge.terms.timing != :by_day or sacks == 0) { sacks += 1 }
  }

  sacks
}

fn sweeping_wind(reign: Reign, promise: Promise, start: Day) -> Text? {
  terms = promise.pledge.terms
  if terms.deed is not :rain | :snow { return none }
  for night in max(reign.day, start - 1)..terms.deadline {
    is_swept =
      (wind_on(reign.seed, night), promise.bay()) is (:eastward, :west) | (:westward, :east)
    if is_swept and promise.is_due_on(night + 1) {
      return "The wind will have swept this bay clear of cloud on the {date(night + 1)}."
    }
  }

  none
}

// A promise that's due by a day has the most chances if it starts early, and a daily one owes least
// if it starts late.
fn is_out_of_season(terms: Terms, starts: Starts) -> Bool {
  suits_deadline = is_in_season(terms.deed, season_of(terms.deadline))
  match terms.timing {
    :on_day => not suits_deadline
    :by_day => not (is_in_season(terms.deed, season_of(starts.earliest)) or suits_deadline)
    :daily => not (is_in_season(terms.deed, season_of(starts.latest)) and suits_deadline)
  }
}
