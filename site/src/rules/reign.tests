import ../testing/mornings { answered_morning }
import ../testing/moves { answer, answer_all_as_asked, answer_as_asked, pass_day }
import ../testing/stewards { erratic_stages, govern }
import ./advice { cautions, objection }
import ./briefing { agenda }
import ./clerk { clashes_ahead }
import ./forecast { Forecast }
import ./ledger { without_grace }
import ./promise { Status }
import ./terms { Condition, Deed, Timing }

// Returns a morning on which Hob asks for each of these in turn. No wind blows for three nights,
// and the villages are too loyal to rebel, or to stint on the tithe.
//
// Other files use this too. It can't join their fixtures in testing/, since it writes a Reign's
// fields, and only reign.stet and this file may do that.
pub fn staged(day: Day, cloud: Cloud, coal: Int, asks: [Terms]) -> Reign {
  var seed = 0
  while [0, 1, 2].any(night => wind_on(seed, day + night) != :still) { seed += 1 }

  var reign = Reign(seed)
  while reign.day < day {
    pass_day(edit reign)
    reign.loyalties = Loyalties { levels: [100; 6] }
  }

  audience =
    List.filled_by(asks.size, id => Petition { id, person: :hob, ask: asks[id], speech: "" })
  Reign { ..reign, audience, clouds: by_bay(_ => cloud), coal }
}

test "a promise buys loyalty at once, a refusal costs some, and nobody is answered twice" {
  var reign = Reign(1)
  (hob, wren) = (copy reign.audience[0], copy reign.audience[1])
  reign.seal(hob, hob.ask)
  reign.refuse(wren)
  expect reign.seal(hob, hob.ask) fails MoveError.out_of_turn
  expect reign.refuse(wren) fails MoveError.out_of_turn
  expect reign.loyalties.levels == [35, 35, 41, 32, 35, 35]
}

test "a worthless or far-off promise isn't taken" {
  var reign = Reign(1)
  hob = copy reign.audience[0]
  expect reign.seal(hob, Terms { ..hob.ask, deed: :dry }) fails MoveError.worthless
  expect reign.seal(hob, Terms {
    ..hob.ask,
    timing: :daily,
    deadline: 13,
  }) fails MoveError.too_far_off
}

test "a day with a clash isn't played until the warning has been heard" {
  var reign = answered_morning()
  pass_day(edit reign)
  pass_day(edit reign)
  expect reign.audience.map(petition => petition.person.village) == [:threshold]
  expect reign.play_day([]) fails MoveError.unwarned
  reign.play_day(reign.clashes_today())
  expect reign.play_day(reign.clashes_today()) fails MoveError.out_of_turn

  // Hob's rain is broken, which everyone hears of, and Wren's wedding is kept. Threshold's
  // petitioner goes unheard.
  entry = reign.diary[2]
  expect Village.all.map(village => entry.after.at(village) - entry.before.at(village))
    == [-1, -4, -15, 1, -1, -1]
}

test "a village releases the steward only once" {
  var reign = answered_morning()
  reign.beg_release(2)
  expect reign.loyalties.at(:underboard) == 33
  expect reign.beg_release(2) fails MoveError.favor_spent
  expect reign.has_favor(:trencher)
}

test "a furnace burns a sack, and none is lit from an empty cellar" {
  var reign = Reign(1)
  for _ in 0..2 {
    for bay in Bay.all { reign.set_levers(bay, Levers { is_lit: true }) }
    pass_day(edit reign)
  }

  expect reign.coal == 0 and fuel_for(reign.levers) == 0
  expect reign.set_levers(:east, Levers { is_lit: true }) fails MoveError.no_coal
}

test "abdicating breaks all that's owed" {
  var reign = answered_morning()
  reign.abdicate()
  expect reign.ledger.promises.all(promise => promise.status == :ended(:broken, 1))
  expect reign.play_day([]) fails MoveError.out_of_turn
}

test "a day's grace costs 3, is given once, and leaves the rest of the reign alone" {
  before = answered_morning()
  var reign = copy before
  reign.beg_grace(1)
  expect reign.beg_grace(each(0, 1, 3)) fails MoveError.no_grace
  expect reign.ledger.promises.map(promise => promise.deadline()) == [4, 3]
  expect reign.ledger.promises[0].pledge == before.ledger.promises[0].pledge
  expect reign.loyalties.levels == [35, 35, 38, 41, 35, 35]
  expect Reign { ..reign, ledger: before.ledger, loyalties: before.loyalties } == before
}

test "with grace, the old day still keeps a promise that's due by a day, but not one that's due on it" {
  (timing, done_on, status) = each(
    (Timing.by_day, 1, Status.ended(:kept, 1)),
    (Timing.by_day, 2, Status.ended(:kept, 2)),
    (Timing.on_day, 1, Status.ended(:broken, 2)),
    (Timing.on_day, 2, Status.ended(:kept, 2)),
  )
  var reign = staged(1, 0, 6, [Terms { deed: :open_vent, timing, deadline: 1 }])
  answer_as_asked(edit reign)
  reign.beg_grace(1)
  for day in 1..=2 {
    reign.set_levers(:middle, Levers { is_open: day == done_on })
    pass_day(edit reign)
  }

  expect reign.ledger.promises[0].status == status
}

test "grace crosses into the next season, but never leaves the almanac" {
  (made_on, deadline, first_offered) =
    each((1, 6, 1), (1, 12, 7), (7, 18, 13), (13, 23, 13), (13, 24, 25))
  var reign = staged(made_on, 0, 6, [
    Terms { deed: :open_vent, timing: each(Timing.on_day, :by_day), deadline },
  ])
  answer_as_asked(edit reign)
  loop {
    expect reign.can_beg_grace(1) == (reign.day >= first_offered)
    if reign.day == deadline { break }
    reign.loyalties = Loyalties {}
    pass_day(edit reign)
  }

  if deadline == 24 {
    expect reign.beg_grace(1) fails MoveError.no_grace
  } else {
    reign.beg_grace(1)
    expect reign.ledger.promises[0].deadline() == deadline + 1
  }
}

test "a village grants grace after its release is spent, and with its last loyalty" {
  rain = Terms { deed: :rain, timing: :by_day, deadline: 3 }
  var reign = staged(1, 0, 6, [rain, rain])
  answer_all_as_asked(edit reign)
  reign.beg_release(1)
  expect reign.beg_grace(1) fails MoveError.no_grace
  reign.loyalties = Loyalties { levels: [2; 6] }
  reign.beg_grace(2)
  expect reign.loyalties.levels == [2, 2, 0, 2, 2, 2]
}

test "a promise that hangs on a graced one keeps its own day, and may lapse first" {
  var reign = Reign(1)
  answer(edit reign, Terms { deed: :rain, timing: :on_day, deadline: 2 })
  answer(edit reign, Terms { deed: :dry, timing: :on_day, deadline: 3, condition: :broken(1) })

  expect Forecast(reign).outcomes.map(outcome => outcome.status)
    == [:ended(:broken, 2), :ended(:kept, 3)]
  reign.beg_grace(1)
  expect Forecast(reign).outcomes.map(outcome => outcome.status)
    == [:ended(:broken, 3), :ended(:never_triggered, 2)]
}

// Once a promise has had grace, everything goes on just as if it had named the new day at first.
fn as_if_promised_later(reign: Reign) -> Reign {
  Reign { ..reign, ledger: without_grace(reign.ledger) }
}

test "the desk, the forecast and the petitioners go by the new day" (seed: Int) {
  for reign in erratic_stages(seed) {
    if reign.phase != :morning { continue }
    if not reign.ledger.promises.any(promise => promise.has_grace and promise.is_open()) {
      continue
    }

    twin = as_if_promised_later(reign)
    expect agenda(reign).map(item => item.prospect) == agenda(twin).map(item => item.prospect)
    expect clashes_ahead(reign) == clashes_ahead(twin) and Forecast(reign) == Forecast(twin)
    expect petitions_on(seed, reign.day, reign.ledger) == petitions_on(seed, reign.day, twin.ledger)
  }
}

test "the clerk's advice on a draft goes by the new day" {
  first = Terms {
    deed: each(Deed.rain, :cold_furnace),
    timing: each(Timing.on_day, :by_day),
    deadline: 3,
  }

  conditions: List<Condition?> = [none, :kept(1), :broken(1)]
  second = Terms {
    deed: :warmth,
    timing: :on_day,
    deadline: each(3, 4, 5),
    condition: conditions[each(0..3)],
  }

  var reign = staged(2, 0, each(0, 2), [first, second])
  answer(edit reign, first)
  reign.beg_grace(1)

  (twin, petition) = (as_if_promised_later(reign), reign.audience[0])
  expect objection(reign, petition, second) == objection(twin, petition, second)
  expect cautions(reign, petition, second) == cautions(twin, petition, second)
}

// These two show that care is rewarded.
test "a steward who never touches a lever is deposed, and sooner for making promises" {
  seed = each(0..8)
  (idle, glib) = (govern(seed, :idle), govern(seed, :glib))
  expect idle.phase is :over(:deposed(_)) and glib.phase is :over(:deposed(_))
  expect glib.day < idle.day
}

test "a careful steward usually serves the year, and leaves the hall fonder" {
  reigns = List.filled_by(8, seed => govern(seed, :careful))
  expect reigns.count(reign => reign.phase == :over(:served) and reign.loyalties.total() > 6 * 35)
    >= 6
}
