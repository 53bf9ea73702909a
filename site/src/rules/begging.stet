// What the steward is asked before begging a day's grace or a release.
import ./bargain { grace_cost, reckoning }
import ./calendar { date }
import ./promise { Promise }
import ./reign { Reign }
import ./wording { quoted }

pub fn grace_question(reign: Reign, promise: Promise) -> Text {
  village = promise.village().title
  due = "{promise.pledge.terms.timing.phrase} the {date(promise.deadline() + 1)}"
  "{quoted(promise)}\n\nIt costs {grace_cost} loyalty in {village}, and makes this due {due}. A promise can have grace only once."
}

pub fn release_question(reign: Reign, promise: Promise) -> Text {
  village = promise.village().title
  cost = -reckoning(promise.pledge, :released)
  "{quoted(promise)}\n\nIt costs {cost} loyalty, and {village} will do it only once in your reign."
}
