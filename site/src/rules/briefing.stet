// What the clerk tells the steward before a day is played.
import ./bargain { refusal_cost }
import ./calendar { Day, date }
import ./charter { is_broken_by }
import ./clerk { Clash }
import ./ledger { Ledger }
import ./promise { Played, Promise }
import ./reign { Reign }
import ./wording { cited, opposed_needs, quoted }

pub table Prospect | title: Str {
  kept             | "Will be kept"
  broken           | "Will be broken"
  holding          | "Holds for today"
  not_yet          | "Not done yet"
  triggered        | "Will be set off"
  lapsing          | "Will never be triggered"
}

pub data Item { promise: Promise, prospect: Prospect }

// Returns the reign as this evening would find it, with the levers where they are.
pub fn rehearsed(reign: Reign) -> Reign {
  claim result.ledger.promises.size == reign.ledger.promises.size
  claim every i, promise in reign.ledger.promises {
    if is_about_to_break(promise, reign) { result.ledger.promises[i].status is :ended(:broken, _) }
  }

  var trial = copy reign
  trial.play_day(reign.clashes_today()) catch _ { return reign }
  trial
}

// Returns the promises that today's levers bear on.
pub fn agenda(reign: Reign) -> List<Item> {
  claim every promise in reign.ledger.promises {
    if is_about_to_break(promise, reign) { result.has(Item { promise, prospect: :broken }) }
  }

  evening = rehearsed(reign).ledger.promises
  reign.ledger.promises.filter_map(promise => {
    Item { promise, prospect: try prospect_of(promise, evening[promise.number - 1], reign.today()) }
  })
}

fn prospect_of(now: Promise, evening: Promise, today: Played) -> Prospect? {
  if not now.is_open() { return none }
  match evening.status {
    :ended(:kept, _) => :kept
    :ended(:broken, _) => :broken
    :ended(_, _) => :lapsing
    :waiting => none
    :active if now.status == :waiting => :triggered
    :active if now.is_due_on(today.day) => :holding
    :active => if now.pledge.terms.timing == :by_day { :not_yet } else { none }
  }
}

pub fn warning(clash: Clash, today: Day, ledger: Ledger) -> Text {
  day = if clash.day == today { "Today" } else { "On the {date(clash.day)}" }
  "{day}, {opposed_needs(clash, ledger, cited(clash.second, ledger))}"
}

pub spec fn is_about_to_break(promise: Promise, reign: Reign) -> Bool {
  as_set = Played { day: reign.day, clouds: reign.clouds, levers: reign.levers }
  reign.phase == :morning and is_broken_by(promise, as_set)
}

// Whether this evening finds the promise active, and a village with no loyalty.
pub spec fn is_broken_by_deposal(promise: Promise, evening: Reign) -> Bool {
  promise.status == :active and evening.loyalties.levels.has(0)
}

pub fn breach(promise: Promise) -> Text { "You’ll break No. {promise.number}: {quoted(promise)}" }

pub fn deposal_breach(promise: Promise) -> Text {
  "The deposal will break No. {promise.number}: {quoted(promise)}"
}

// Returns all that's worth stopping the steward for, with a warning of each clash first.
pub fn concerns(reign: Reign, clashes: [Clash]) -> List<Text> {
  claim every clash in clashes { result.has(warning(clash, reign.day, reign.ledger)) }
  claim every promise in reign.ledger.promises {
    if is_about_to_break(promise, reign) { result.has(breach(promise)) }
  }

  claim if rehearsed(reign) returns evening {
    every promise in evening.ledger.promises {
      if is_broken_by_deposal(promise, evening) { result.has(deposal_breach(promise)) }
    }
  }

  clashes.map(clash => warning(clash, reign.day, reign.ledger)) + losses(reign)
}

fn losses(reign: Reign) -> List<Text> {
  claim every item in agenda(reign) {
    if item.prospect == :broken { result.has(breach(item.promise)) }
  }

  claim if rehearsed(reign) returns evening {
    every promise in evening.ledger.promises {
      if is_broken_by_deposal(promise, evening) { result.has(deposal_breach(promise)) }
    }
  }

  var notes = List<Text>()
  for Item { promise, prospect } in agenda(reign) {
    if prospect == :broken { notes.push(breach(promise)) }
  }

  for petition in reign.audience {
    notes.push(
      "{petition.person.full_name} is still waiting, and will take it as a refusal (−{refusal_cost})."
    )
  }

  notes + deposal_notes(rehearsed(reign))
}

// A deposal breaks whatever the day leaves active, which includes what it has just set off.
fn deposal_notes(evening: Reign) -> List<Text> {
  village = evening.loyalties.rebel() else return []
  ["{village.title} will have no loyalty left, and will depose you."]
    + evening.ledger.promises.filter(promise => promise.status == :active).map(deposal_breach)
}
