// How fond each village is of the steward, and what a day does to that.
import ./bargain { gossip_cost, reckoning }
import ./hall { Village }
import ./promise { Played, Promise }

pub const most_loyalty = 100
pub const loyalty_per_sack = 50

pub type Loyalty = Int where 0 <= it <= most_loyalty

// The levels are in the order of `Village.all`.
pub data Loyalties { levels: [Loyalty; 6] = [35; 6] }

pub fn Loyalties.at(self, village: Village) -> Loyalty { @levels[Int(village)] }

pub fn Loyalties.shift(edit self, village: Village, change: Int) {
  @levels[Int(village)] = (@at(village) + change).clamp(0, most_loyalty)
}

pub fn Loyalties.total(self) -> Int { Village.all.sum(village => Int(@at(village))) }

// Returns the sacks of coal that the villages send at the end of a season.
pub fn Loyalties.tithe(self) -> Int { @total() / loyalty_per_sack }

pub fn Loyalties.rebel(self) -> Village? { Village.all.first_where(village => @at(village) == 0) }

// `ended` has the promises that the day settled.
pub fn Loyalties.reckon(edit self, played: Played, ended: [Promise]) {
  for village in Village.all {
    earned = ended.sum(promise => effect_on(village, promise))
    @shift(village, earned - played.weather(village.bay).hardship())
  }
}

// Leaving office doesn't let a steward keep the loyalty that unkept promises bought.
pub fn Loyalties.reckon_leaving_office(edit self, left_open: [Promise]) {
  for village in Village.all {
    @shift(village, left_open.sum(promise => effect_on(village, promise)))
  }
}

fn effect_on(village: Village, promise: Promise) -> Int {
  ending = promise.ending() else return 0
  if promise.village() == village { return reckoning(promise.pledge, ending) }
  if ending == :broken { -gossip_cost } else { 0 }
}
