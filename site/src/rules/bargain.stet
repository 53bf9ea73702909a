// What a promise buys when it's made, and what it earns or costs when it ends.
import ./calendar { Day, season_of }
import ./hall { Setting, opposite }
import ./promise { Ending, Pledge }
import ./terms { Terms, needs }

pub const refusal_cost = 3
pub const grace_cost = 3

// Word of a broken promise gets round, and costs this much in each of the other villages.
pub const gossip_cost = 1

// The very thing that was asked for is worth most. A lever that helps is a half measure, and other
// weather is a consolation. Anything that works against the wish is worth nothing.
pub fn deed_worth(ask: Terms, offer: Terms) -> Int {
  if offer.deed == ask.deed { return 6 }

  season = season_of(offer.deadline)
  wanted = Setting.all.filter(setting => needs(ask.deed, setting, season))
  if wanted.any(setting => needs(offer.deed, opposite(setting), season)) { return 0 }
  if offer.deed.is_weather { return 2 }
  if wanted.any(setting => needs(offer.deed, setting, season)) { 3 } else { 0 }
}

// Returns how many days the offer's deadline is from one that would suit the petitioner.
fn days_amiss(ask: Terms, offer: Terms) -> Int {
  late = offer.deadline - ask.deadline
  if ask.timing == :by_day {
    return if offer.timing == :daily { 0 } else { max(late, 0) }
  }

  if offer.timing == :daily { max(-late, 0) } else { late.abs() }
}

fn timing_worth(ask: Terms, offer: Terms, today: Day) -> Int {
  match (ask.timing, offer.timing) {
    (:daily, :daily) => 0
    (:daily, _) => -3
    (:on_day, :by_day) => -3
    (_, :daily) if offer.condition is none => (offer.deadline - today).clamp(0, 3)
    else => 0
  }
}

pub fn is_hedged(ask: Terms, offer: Terms) -> Bool {
  offer.condition is not none and offer.condition != ask.condition
}

// Returns the loyalty that an offer would buy. At 0 or less, the petitioner won't take it.
pub fn appraise(ask: Terms, offer: Terms, today: Day) -> Int {
  claim result <= 12

  // Nobody turns down just what they asked for.
  claim if offer == ask { result == 6 }

  deed = deed_worth(ask, offer)
  if deed == 0 { return 0 }

  worth = deed + timing_worth(ask, offer, today) - 2 * days_amiss(ask, offer)
  if worth <= 0 { return 0 }
  if is_hedged(ask, offer) { return worth / 2 }
  if offer.condition == ask.condition { worth } else { worth + 2 }
}

// Returns the change in the holder's loyalty when a promise ends this way.
pub fn reckoning(pledge: Pledge, ending: Ending) -> Int {
  // Only keeping a promise ever leaves a village fonder than it was, and breaking one is always
  // worse than having refused it.
  claim (pledge.worth + result > 0) == (ending == :kept)
  claim if ending == :broken { pledge.worth + result < -refusal_cost }

  match ending {
    :kept => 2
    :broken => -2 * pledge.worth - refusal_cost
    :released => -pledge.worth - 2
    :never_triggered => -pledge.worth - (if pledge.is_hedged { refusal_cost + 1 } else { 0 })
  }
}
