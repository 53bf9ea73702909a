// The life of one promise. It may wait for its condition, then it's active, and then it ends.
import ./calendar { Day, last_day, season_of }
import ./charter { due_day, is_owed, was_done, was_seen }
import ./hall { Bay, ByBay, Levers, Setting, Village }
import ./people { Person }
import ./terms { Condition, Omen, Terms, needs }
import ./weather { Cloud, Weather, weather_of }

pub table Ending  | title: Str {
  kept            | "Kept"
  broken          | "Broken"
  released        | "Released"
  never_triggered | "Never triggered"
}

pub type Status = waiting | active | ended(how: Ending, day: Day)

// All that's fixed when a promise is sealed. `words` is the sentence that the steward spoke, and
// `worth` is the loyalty that it bought. A hedge is a condition that nobody asked for.
pub data Pledge { holder: Person, terms: Terms, words: Text, worth: Worth, is_hedged: Bool = false }

pub type Worth = Int where 1 <= it <= 12

// A day's grace is kept apart from the pledge, which stays as it was spoken.
pub data Promise {
  key number: Int,
  made_on: Day,
  pledge: Pledge,
  status: Status,
  triggered_on: Day? = none,
  has_grace: Bool = false,
} where not has_grace or pledge.terms.deadline < last_day

// One day as it was played, or as it would be with the levers where they are.
pub data Played { day: Day, clouds: ByBay<Cloud>, levers: ByBay<Levers> }

pub fn Played.weather(self, bay: Bay) -> Weather {
  weather_of(season_of(@day), @clouds.at(bay), @levers.at(bay))
}

pub proof fn omens_are_seen_truly(omen: Omen, village: Village, played: Played) {
  claim omen.is_seen_in(played.weather(village.bay)) == was_seen(omen, village, played)
}

pub fn Promise.village(self) -> Village { @pledge.holder.village }

pub fn Promise.bay(self) -> Bay { @village().bay }

// Returns the day that it's due. The one in its terms is only the day that was first named.
pub fn Promise.deadline(self) -> Day {
  claim result == due_day(self)

  @pledge.terms.deadline + Int(@has_grace)
}

pub fn Promise.is_open(self) -> Bool { @status is :waiting | :active }

pub fn Promise.ending(self) -> Ending? {
  if @status is :ended(how, _) { how } else { none }
}

// Returns the promise that this one hangs on, which has to be older.
pub fn Promise.parent_in(self, promises: [Promise]) -> read Promise? {
  number = try @pledge.terms.condition?.promise_number()
  promises[..@number - 1].first_where(older => older.number == number)
}

// Whether failing to do the deed on this day would break the promise, were it active then.
pub fn Promise.is_due_on(self, day: Day) -> Bool {
  claim result == is_owed(self, day)

  if @pledge.terms.timing == :daily { day <= @deadline() } else { day == @deadline() }
}

pub fn Promise.demands(self, setting: Setting, day: Day) -> Bool {
  @is_open() and @is_due_on(day) and needs(@pledge.terms.deed, setting, season_of(day))
}

pub fn Promise.is_done_on(self, played: Played) -> Bool {
  claim result == was_done(@pledge, played)

  @pledge.terms.deed.is_done(played.levers.at(@bay()), played.weather(@bay()))
}

fn Promise.judged(self, played: Played) -> Status {
  terms = @pledge.terms
  if not @is_done_on(played) {
    return if @is_due_on(played.day) { :ended(:broken, played.day) } else { :active }
  }

  is_finished = terms.timing == :by_day or played.day == @deadline()
  if is_finished { :ended(:kept, played.day) } else { :active }
}

type ConditionState = met | possible | impossible

fn state_of_ending(wanted: Ending, number: Int, earlier: [Promise]) -> ConditionState {
  if number < 1 or number > earlier.size { return :impossible }
  ending = earlier[number - 1].ending() else return :possible
  if ending == wanted { :met } else { :impossible }
}

fn state_of(condition: Condition, played: Played, earlier: [Promise]) -> ConditionState {
  match condition {
    :weather(omen, village) => if omen.is_seen_in(played.weather(village.bay)) {
      :met
    } else {
      :possible
    }
    :kept(number) => state_of_ending(:kept, number, earlier)
    :broken(number) => state_of_ending(:broken, number, earlier)
  }
}

// Returns the promise as a day leaves it. `earlier` has the older promises, as that day left them.
// A promise that's set off binds from the next morning, so that the clerk has time to warn of it.
pub fn Promise.after(self, played: Played, earlier: [Promise]) -> Promise {
  if not @is_open() { return self }
  if @status == :active { return Promise { ..self, status: @judged(played) } }

  terms = @pledge.terms
  match terms.condition.map(condition => state_of(condition, played, earlier)) {
    some(:met) => Promise { ..self, status: :active, triggered_on: played.day }
    some(:possible) if played.day + 1 < @deadline() => self
    else => Promise { ..self, status: :ended(:never_triggered, played.day) }
  }
}
