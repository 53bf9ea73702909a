// What the steward is asked before begging a day's grace or a release. The clerk says yes in a copy
// of the reign, and warns of what she finds there.
import ./bargain { grace_cost, reckoning }
import ./briefing { warning }
import ./calendar { date }
import ./clerk { clashes_when_due }
import ./forecast { Deposal, Forecast }
import ./hall { Village }
import ./promise { Promise }
import ./reign { Reign }
import ./starts { earliest_start_by_dates }
import ./wording { quoted }

pub fn grace_question(reign: Reign, promise: Promise) -> Text {
  claim if grace_warnings(reign, promise.number) returns notes {
    every note in notes { result.contains(note) }
  }

  village = promise.village().title
  due = "{promise.pledge.terms.timing.phrase} the {date(promise.deadline() + 1)}"
  price = "It costs {grace_cost} loyalty in {village}, and makes this due {due}. A promise can have grace only once."
  question(promise, price, grace_warnings(reign, promise.number))
}

pub fn release_question(reign: Reign, promise: Promise) -> Text {
  claim if release_warnings(reign, promise.number) returns notes {
    every note in notes { result.contains(note) }
  }

  village = promise.village().title
  cost = -reckoning(promise.pledge, :released)
  price = "It costs {cost} loyalty, and {village} will do it only once in your reign."
  question(promise, price, release_warnings(reign, promise.number))
}

fn question(promise: Promise, price: Text, warnings: List<Text>) -> Text {
  claim every note in warnings { result.contains(note) }

  ([quoted(promise), price] + warnings).join("\n\n")
}

// A yes that would be refused does no harm, so it has no warnings.
pub fn grace_warnings(reign: Reign, number: Int) -> List<Text> {
  var trial = copy reign
  trial.beg_grace(number) catch _ { return [] }
  clashes = clashes_when_due(trial.ledger.promises, number)
  harms(trial, number) + clashes.map(clash => warning(clash, trial.day, trial.ledger))
}

pub fn release_warnings(reign: Reign, number: Int) -> List<Text> {
  var trial = copy reign
  trial.beg_release(number) catch _ { return [] }
  harms(trial, number)
}

fn harms(trial: Reign, number: Int) -> List<Text> {
  promises = trial.ledger.promises
  lapses = promises
    .filter(promise => promise.status == :waiting and hangs_on(number, promise, promises))
    .filter(promise => earliest_start_by_dates(promise, promises, trial.day) is none)
    .map(lapse_warning)
  if Forecast(trial).deposal is some(Deposal { day, by }) and day == trial.day {
    return [deposal_warning(by)] + lapses
  }

  lapses
}

pub fn deposal_warning(village: Village) -> Text {
  "{village.title} would depose you today, if you then played the day as it stands."
}

fn lapse_warning(promise: Promise) -> Text {
  cost = -reckoning(promise.pledge, :never_triggered)
  "No. {promise.number} would never be triggered, at a cost of {cost} in {promise.village().title}."
}

fn hangs_on(number: Int, promise: Promise, promises: [Promise]) -> Bool {
  parent = promise.parent_in(promises) else return false
  parent.number == number or hangs_on(number, parent, promises)
}
