// What would come of the plan. The clerk plays it out on a copy of the reign by the game's own
// moves, answering nobody, so the forecast has no rules of its own to get wrong.
import ./briefing { rehearsed }
import ./calendar { Day, horizon }
import ./clerk { Clash }
import ./hall { ByBay, Village, by_bay }
import ./petitions { Petition }
import ./promise { Played, Promise, Status }
import ./reign { Reign }
import ./terms { Terms }

// What's forecast for one day. `coal` is what's left that night, with the tithe.
pub data Outlook { played: Played, clashes: List<Clash>, lacks_coal: ByBay<Bool>, coal: Int }

// What would become of an open promise. `set_off_on` is none if that has happened already.
pub data Outcome { key number: Int, set_off_on: Day?, status: Status }

pub data Deposal { day: Day, by: Village }

pub data Forecast { days: List<Outlook>, outcomes: List<Outcome>, deposal: Deposal? }

pub fn Forecast.new(reign: Reign) -> Forecast {
  dawns = dawns_ahead(reign)
  end = dawns[dawns.size - 1]
  Forecast {
    days: List.filled_by(dawns.size - 1, i => outlook_between(dawns[i], dawns[i + 1])),
    outcomes: reign.ledger.promises
      .filter(promise => promise.is_open())
      .map(promise => outcome_of(promise, end)),
    deposal: if end.phase is :over(:deposed(by)) { Deposal { day: end.day, by } } else { none },
  }
}

// Returns none for a day after the steward would be deposed.
pub fn Forecast.for_day(self, day: Day) -> read Outlook? {
  @days.first_where(outlook => outlook.played.day == day)
}

// Returns none if these terms can't be sealed. They're sealed in a copy, since the loyalty that
// they buy could add to a tithe or put off a revolt.
pub fn outcome_if_sealed(reign: Reign, petition: Petition, terms: Terms) -> Outcome? {
  var trial = copy reign
  trial.seal(petition, terms) catch _ { return none }
  Forecast(trial).outcomes.last()
}

// Returns the reign as each of the almanac's mornings would find it, and then as the last night
// would leave it.
pub fn dawns_ahead(reign: Reign) -> List<Reign> {
  claim result.size > 0 and identical(result[0], at_dawn(reign))
  claim every i in 1..result.size { identical(result[i], at_dawn(rehearsed(result[i - 1]))) }
  claim every i, dawn in result {
    (i < result.size - 1) == (dawn.phase == :morning and dawn.day <= horizon(reign.day))
  }

  var dawns: List<Reign> = [at_dawn(reign)]
  loop {
    latest = dawns[dawns.size - 1]
    if latest.phase != :morning or latest.day > horizon(reign.day) { return dawns }
    dawns.push(at_dawn(rehearsed(latest)))
  }
}

fn at_dawn(take reign: Reign) -> Reign {
  if reign.phase == :evening {
    reign.pass_night() catch _ { panic("night follows every evening") }
  }

  reign
}

fn outlook_between(morning: Reign, next: Reign) -> Outlook {
  Outlook {
    played: morning.today(),
    clashes: morning.clashes_today(),
    lacks_coal: by_bay(bay => morning.is_left_cold(bay)),
    coal: next.coal,
  }
}

fn outcome_of(promise: Promise, end: Reign) -> Outcome {
  later = end.ledger.promises[promise.number - 1]
  set_off_on = if promise.status == :waiting { later.triggered_on } else { none }
  Outcome { number: promise.number, set_off_on, status: later.status }
}
