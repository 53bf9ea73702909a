// How the clerk sums up a reign.
import ./calendar { Season, date, season_of }
import ./hall { Village }
import ./promise { Ending, Promise }
import ./reign { Fate, Reign }
import ./wording { quoted }

pub fn tally(reign: Reign, ending: Ending) -> Int {
  claim result
    == reign.ledger.promises.count(promise => promise.status is :ended(how, _) and how == ending)

  reign.ledger.promises.count(promise => promise.ending() == ending)
}

// Returns the promises that were made in a season.
pub fn chapter(reign: Reign, season: Season) -> List<Promise> {
  claim result == reign.ledger.promises.filter(promise => (promise.made_on - 1) / 6 == Int(season))

  reign.ledger.promises.filter(promise => season_of(promise.made_on) == season)
}

pub proof fn the_tallies_count_each_promise_once(reign: Reign) {
  require reign.phase is :over(_)
  claim tally(reign, :kept)
      + tally(reign, :broken)
      + tally(reign, :released)
      + tally(reign, :never_triggered)
    == reign.ledger.promises.size
}

pub table Epithet | title: Str       | judgment: Str {
  silent          | "the Silent"     | "No word of yours was ever broken, since none was ever given."
  forsworn        | "the Forsworn"   | "A cloud that promises rain and drifts away is still called a steward."
  slippery        | "the Slippery"   | "Somehow, little that you promised ever had to be done."
  sparing         | "the Sparing"    | "You gave your word as if it were the last sack of coal."
  unbroken        | "the Unbroken"   | "People who have to swear to something now swear by you."
  steadfast       | "the Steadfast"  | "Your word was good, as near as the weather allows."
  changeable      | "the Changeable" | "People took your word, and also took an umbrella."
}

pub fn epithet(reign: Reign) -> Epithet {
  made = reign.ledger.promises.size
  (kept, broken) = (tally(reign, :kept), tally(reign, :broken))
  if made == 0 { return :silent }
  if broken > kept { return :forsworn }
  if 2 * (kept + broken) < made { return :slippery }
  if reign.refusals > made { return :sparing }
  if broken == 0 { return :unbroken }
  if kept >= 5 * broken { :steadfast } else { :changeable }
}

pub fn account(reign: Reign, fate: Fate) -> Text {
  end = match fate {
    :served => "You kept the vents and furnaces for a full year, and handed on the keys."
    :deposed(village) =>
      "On the {date(reign.day)}, {village.title} rose against you and took the keys."
    :abdicated => "On the {date(reign.day)}, you left the keys under the Doormat and slipped away."
  }

  made = counted(reign.ledger.promises.size, "promise")
  refused = counted(reign.refusals, "petitioner")
  "{end} You made {made}, and turned away {refused}. {epithet(reign).judgment}"
}

fn counted(count: Int, noun: Str) -> Text {
  if count == 0 { "no {noun}s" } else { count.with_noun(noun, "{noun}s") }
}

pub table memorial(loyalty: Int) -> Str {
  0..=14  => "burns you in effigy"
  15..=34 => "has named a damp patch for you"
  35..=49 => "thinks it remembers you"
  50..=64 => "drinks your health"
  else    => "has put up a statue"
}

pub fn as_text(reign: Reign, fate: Fate) -> Text {
  var lines: List<Text> = [
    "The Chronicle of Steward {epithet(reign).title}",
    "",
    account(reign, fate),
    "",
  ]
  for village in Village.all {
    lines.push("{village.title} {memorial(reign.loyalties.at(village))}.")
  }

  for promise in reign.ledger.promises {
    :ended(how, day) = promise.status else continue
    lines.push("\nNo. {promise.number}, to {promise.pledge.holder.full_name}: {quoted(promise)}")
    lines.push("{how.title}, {date(day)}.")
  }

  lines.join("\n") + "\n"
}
