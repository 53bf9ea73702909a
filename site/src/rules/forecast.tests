// Plans are pencilled at random into erratic reigns, and then played for real.
import random { Rng }
import ../testing/samples { pick }
import ../testing/stewards { erratic_stages, govern }
import ./briefing { concerns }
import ./hall { Bay, Levers }
import ./ledger { LedgerError }

// Returns a morning or an evening of an erratic reign, with a plan for the days after it.
fn planned(seed: Int) -> Reign {
  var rng = random.new(seed)
  var reign = pick(edit rng, erratic_stages(seed).filter(stage => stage.phase is not :over(_)))
  zeal = rng.float()
  for day in reign.day + 1..=horizon(reign.day) {
    for bay in Bay.all {
      reign.pencil(day, bay, Levers { is_open: rng.chance(0.3), is_lit: rng.chance(zeal) })
    }
  }

  reign
}

// Plays the almanac's days, and writes down what happens. Some petitioners are refused to their
// faces, and the rest are left waiting.
fn lived_through(start: Reign, edit rng: Rng) -> Forecast {
  var reign = copy start, days = List<Outlook>()
  if reign.phase == :evening { reign.pass_night() }
  while reign.phase == :morning and reign.day <= horizon(start.day) {
    for petition in copy reign.audience {
      if rng.chance(0.5) { reign.refuse(petition) }
    }

    clashes = reign.clashes_today()
    reign.play_day(clashes)
    played = reign.diary[reign.day - 1].played
    pencilled = start.plan.for_day(reign.day)
    lacks_coal = by_bay(bay => pencilled.at(bay).is_lit and not played.levers.at(bay).is_lit)
    days.push(Outlook { played, clashes, lacks_coal, coal: reign.coal })
    reign.pass_night()
  }

  var record = Forecast { days, outcomes: [], deposal: none }
  for i, Promise { number, status, triggered_on, .. } in reign.ledger.promises {
    if start.ledger.promises[i].status is :ended(_, _) { continue }
    is_news = triggered_on is some(day) and day > start.diary.size
    record.outcomes.push(Outcome {
      number,
      status,
      set_off_on: if is_news { triggered_on } else { none },
    })
  }

  if reign.phase is :over(:deposed(by)) { record.deposal = Deposal { day: reign.diary.size, by } }
  record
}

test "the forecast comes true, and gives every open promise an ending" (seed: Int) {
  var rng = random.new(seed)
  reign = planned(seed)
  forecast = Forecast(reign)
  expect forecast == lived_through(reign, edit rng)
  expect forecast.outcomes.all(outcome => outcome.status is :ended(_, _))
}

test "random plans reach everything that a forecast can say" {
  forecasts = List.filled_by(100, seed => Forecast(planned(seed)))
  days = forecasts.flat_map(forecast => forecast.days)
  expect days.any(day => day.lacks_coal.east) and days.any(day => not day.clashes.is_empty())
  expect forecasts.any(forecast => forecast.outcomes.any(outcome => outcome.set_off_on is not none))
  expect 0 < forecasts.count(forecast => forecast.deposal is none) < 100
}

test "on the evening of a revolt, the forecast has that and no more days" {
  stages = erratic_stages(each(0..5))
  (evening, end) = (stages[stages.size - 2], stages[stages.size - 1])
  :over(:deposed(by)) = end.phase else panic("this steward served the year")
  expect Forecast(evening).days.is_empty()
  expect Forecast(evening).deposal == Deposal { day: evening.day, by }
}

test "the forecast ends with the year" {
  var reign = govern(1, :careful, until_day: 24)
  expect Forecast(reign).days.size == 1 and Forecast(reign).deposal is none
  reign.play_day(reign.clashes_today())
  expect Forecast(reign) == Forecast { days: [], outcomes: [], deposal: none }
}

test "a pencilled day gets the same warnings as one that's set by hand" (seed: Int) {
  var reign = at_dawn(planned(seed))
  while reign.phase == :morning {
    reign.play_day(reign.clashes_today())
    var by_hand = copy reign
    by_hand.rub_out_plan()
    by_hand.pass_night()
    reign.pass_night()
    if reign.phase != :morning { return }

    for bay in Bay.all { by_hand.set_levers(bay, reign.levers.at(bay)) }
    expect concerns(reign, reign.clashes_today()) == concerns(by_hand, by_hand.clashes_today())
  }
}

// Returns why an ask can't be sealed, if the promise that it hangs on has been released or put off
// since the petitioner came.
fn overtaken(ask: Terms, reign: Reign) -> LedgerError? {
  parent = reign.ledger.promises[(try ask.condition?.promise_number()) - 1]
  if parent.status == :ended(:released, reign.day) { return :not_open }
  terms = parent.pledge.terms
  if terms.timing == :by_day and ask.condition is some(:kept(_)) { return none }
  if parent.has_grace and ask.deadline == terms.deadline + 1 { :too_soon } else { none }
}

test "a drafted promise ends as the form said that it would" (seed: Int) {
  expect_true_drafts(at_dawn(planned(seed)), seed)
}

test "an ask that a release or a day's grace has overtaken gets no forecast, and is refused" {
  // On the second morning of some reign, a petitioner wagers on No. 1 with no day to spare.
  var reign = List
      .filled_by(100, seed => govern(seed, :glib, until_day: 2))
      .first_where(
        morning => morning.audience[0].ask is Terms { deadline: 4, condition: some(:broken(1)), .. }
      )
    else panic("nobody does")
  if each(true, false) { reign.beg_release(1) } else { reign.beg_grace(1) }
  expect overtaken(reign.audience[0].ask, reign) is not none
  expect_true_drafts(reign, 0)
}

fn expect_true_drafts(take reign: Reign, seed: Int) {
  var rng = random.new(seed)
  for petition in copy reign.audience {
    said = outcome_if_sealed(reign, petition, petition.ask)
    if overtaken(petition.ask, reign) is some(reason) {
      expect said is none
      match reason {
        :not_open => expect reign.seal(petition, petition.ask) fails LedgerError.not_open
        :too_soon => expect reign.seal(petition, petition.ask) fails LedgerError.too_soon
      }

      continue
    }

    reign.seal(petition, petition.ask)
    outcomes = lived_through(reign, edit rng).outcomes
    expect said is some(outcome)
      and outcome.number == reign.ledger.promises.size
      and outcomes.has(outcome)
  }
}
