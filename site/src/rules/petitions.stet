// Who comes to the steward each morning, and for which day they ask.
import random { Rng }
import ./calendar { Day, Season, day_of_season, horizon, season_length, season_of }
import ./ledger { Ledger }
import ./people { Person }
import ./pleas { Plea, speech }
import ./promise { Promise }
import ./terms { Condition, Terms, is_in_season }

pub data Petition { key id: Int, person: Person, ask: Terms, speech: Text }

// The positions in a season's deck that are heard on each of its days. Its last day is for the
// tithe.
table heard_on(day_of_season: Int) -> List<Int> {
  1    => [0, 1]
  2    => [2, 3]
  3    => [4]
  4    => [5, 6]
  5    => [7, 8]
  else => []
}

const wedding_day = 3

// The wind has the seed's first streams, one for each night.
const deck_streams = 100
const petition_streams = 200

fn deck(seed: Int, season: Season) -> List<Plea> {
  var cards = Plea.all.filter(plea => plea.season == season)
  var rng = random.stream(seed, deck_streams + Int(season))
  fixed = if season == :spring { 2 } else { 0 }
  rng.shuffle(edit cards[fixed..])
  cards
}

pub fn petitions_on(seed: Int, today: Day, ledger: Ledger) -> List<Petition> {
  cards = deck(seed, season_of(today))
  heard_on(day_of_season(today)).map(position => {
    id = Int(season_of(today)) * cards.size + position
    var rng = random.stream(seed, petition_streams + id)
    plea = cards[position]
    ask = ask_for(plea, today, ledger, edit rng)
    Petition { id, person: plea.person, ask, speech: speech(plea) + rider(ask.condition, ledger) }
  })
}

fn ask_for(plea: Plea, today: Day, ledger: Ledger, edit rng: Rng) -> Terms {
  ask = Terms {
    deed: plea.deed,
    timing: plea.timing,
    deadline: deadline_for(plea, today, ledger, edit rng),
  }

  if plea.motive is :watchful(omen) {
    return Terms { ..ask, condition: :weather(omen, plea.person.village) }
  }

  if plea.motive == :plain { return ask }

  parent = rng.choice(rivals(plea, today, ledger)) else return ask
  Terms {
    ..ask,
    deadline: min(parent.deadline() + rng.between(1, 3), latest_day(plea, today)),
    condition: if plea.motive == :envious { :kept(parent.number) } else { :broken(parent.number) },
  }
}

// Nobody asks for a day on which their wish would be out of season.
fn latest_day(plea: Plea, today: Day) -> Day {
  last = horizon(today)
  if is_in_season(plea.deed, season_of(last)) { last } else { last - season_length }
}

// Returns the other villages' promises that will end in time for a new one to hang on them.
fn rivals(plea: Plea, today: Day, ledger: Ledger) -> List<Promise> {
  ledger.promises.filter(promise => {
    promise.is_open()
      and promise.village() != plea.person.village
      and promise.deadline() < latest_day(plea, today)
  })
}

fn deadline_for(plea: Plea, today: Day, ledger: Ledger, edit rng: Rng) -> Day {
  if today == 1 { return wedding_day }
  if plea.timing == :daily {
    return min(today + rng.between(1, 2), latest_day(plea, today))
  }

  if plea.motive is :watchful(_) {
    return min(today + rng.between(5, 7), latest_day(plea, today))
  }

  // Neighbors have a way of wanting the same day.
  nearby = ledger.promises.filter(promise => {
    promise.is_open()
      and promise.bay() == plea.person.village.bay
      and today + 1 < promise.deadline() <= latest_day(plea, today)
  })

  if rng.chance(0.5) and rng.choice(nearby) is some(other) { return other.deadline() }
  min(today + rng.between(2, 5), latest_day(plea, today))
}

fn rider(condition: Condition?, ledger: Ledger) -> Text {
  number = condition?.promise_number() else return ""
  parent = ledger.find(number) else return ""
  if condition is some(:kept(_)) {
    " You’ve given {parent.village().title} your word. If they get theirs, we must have ours."
  } else {
    " I’ve a wager that you’ll fail {parent.pledge.holder.full_name}. If you do, make it up to me."
  }
}
