// The harm to rule out is a forecast or a question that misleads. So a steward hears one, goes on
// by the game's real moves, and checks what it said. This is only for proofs.
import ./begging { deposal_warning, grace_warnings, release_warnings }
import ./briefing { is_about_to_break, is_broken_by_deposal, rehearsed, warning }
import ./calendar { horizon }
import ./clerk { clashes_when_due }
import ./forecast { Deposal, Forecast, Outcome, dawns_ahead, outcome_if_sealed }
import ./hall { by_bay }
import ./petitions { Petition }
import ./reign { Reign }
import ./terms { Terms }

pub fn the_forecast_comes_true(start: Reign) -> Bool {
  claim succeeds and result

  said = Forecast(start)
  spec dawns = dawns_ahead(start)
  var reign = copy start, played = 0
  if reign.phase == :evening { reign.pass_night() }
  while reign.phase == :morning and reign.day <= horizon(start.day) {
    invariant 0 <= played < dawns.size and identical(reign, dawns[played])

    outlook = said.days.get(played) else return false
    if outlook.lacks_coal != by_bay(bay => reign.is_left_cold(bay)) { return false }
    clashes = reign.clashes_today()
    if outlook.played != reign.today() or outlook.clashes != clashes { return false }
    reign.play_day(clashes)
    if outlook.coal != reign.coal { return false }
    reign.pass_night()
    played += 1
  }

  said.days.size == played
    and has_true_deposal(said, reign)
    and has_true_outcomes(said, start, reign)
}

fn has_true_deposal(said: Forecast, end: Reign) -> Bool {
  match said.deposal {
    some(Deposal { day, by }) => end.phase == :over(:deposed(by)) and end.day == day
    none => end.phase is not :over(:deposed(_))
  }
}

fn has_true_outcomes(said: Forecast, start: Reign, end: Reign) -> Bool {
  open = start.ledger.promises.filter(promise => promise.is_open())
  if said.outcomes.size != open.size { return false }
  for i, Outcome { number, set_off_on, status } in said.outcomes {
    ended = end.ledger.promises[number - 1]
    if number != open[i].number or status != ended.status { return false }
    if open[i].status == :active and set_off_on is not none { return false }
    if open[i].status == :waiting and set_off_on != ended.triggered_on { return false }
  }

  true
}

// What the form says of a draft is what the forecast says of that promise, once it's sealed.
pub fn sealing_holds_no_surprise(take reign: Reign, petition: Petition, terms: Terms) -> Bool {
  claim result

  said = outcome_if_sealed(reign, petition, terms)
  reign.seal(petition, terms) catch _ { return said is none }
  said is some(outcome)
    and outcome.number == reign.ledger.promises.size
    and Forecast(reign).outcomes.has(outcome)
}

// The page asks about two kinds of promise before a day is played. Those are just the ones that the
// day and its night then break, whether by a deposal or otherwise.
pub fn no_breach_is_unforeseen(morning: Reign) -> Reign {
  require morning.phase == :morning

  spec evening = rehearsed(morning)
  claim succeeds and every i, promise in morning.ledger.promises {
    is_broken = promise.is_open() and result.ledger.promises[i].status is :ended(:broken, _)
    is_broken
      == (is_about_to_break(promise, morning)
        or is_broken_by_deposal(evening.ledger.promises[i], evening))
  }

  var reign = copy morning
  reign.play_day(morning.clashes_today())
  reign.pass_night()
  reign
}

// If a yes leaves the forecast saying that the steward is deposed today, the question said so.
pub fn no_deposal_is_unwarned(take reign: Reign, number: Int, is_grace: Bool) -> Bool {
  claim if succeeds { result }

  said = if is_grace { grace_warnings(reign, number) } else { release_warnings(reign, number) }
  if is_grace { reign.beg_grace(number) } else { reign.beg_release(number) }
  Deposal { day, by } = Forecast(reign).deposal else return true
  day != reign.day or said.has(deposal_warning(by))
}

// If grace leaves a promise with a clash on its new day, the question said so.
pub fn no_new_clash_is_unwarned(take reign: Reign, number: Int) -> Bool {
  claim if succeeds { result }

  said = grace_warnings(reign, number)
  reign.beg_grace(number)
  clashes_when_due(reign.ledger.promises, number)
    .all(clash => said.has(warning(clash, reign.day, reign.ledger)))
}
