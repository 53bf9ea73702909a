// Once a promise has had grace, everything goes on just as if it had named the new day at first.
import ../testing/moves { answer }
import ../testing/stewards { erratic_stages }
import ./advice { cautions, objection }
import ./briefing { agenda, clashes_ahead }
import ./forecast { Forecast }
import ./petitions { petitions_on }
import ./reign { Reign, as_if_promised_later, staged }
import ./terms { Condition, Deed, Terms, Timing }

test "the desk, the forecast and the petitioners go by the new day" (seed: Int) {
  for reign in erratic_stages(seed) {
    if reign.phase != :morning { continue }
    if not reign.ledger.promises.any(promise => promise.has_grace and promise.is_open()) {
      continue
    }

    twin = as_if_promised_later(reign)
    expect agenda(reign).map(item => item.prospect) == agenda(twin).map(item => item.prospect)
    expect clashes_ahead(reign) == clashes_ahead(twin) and Forecast(reign) == Forecast(twin)
    expect petitions_on(seed, reign.day, reign.ledger) == petitions_on(seed, reign.day, twin.ledger)
  }
}

test "the clerk's advice on a draft goes by the new day" {
  first = Terms {
    deed: each(Deed.rain, :cold_furnace),
    timing: each(Timing.on_day, :by_day),
    deadline: 3,
  }

  conditions: List<Condition?> = [none, :kept(1), :broken(1)]
  second = Terms {
    deed: :warmth,
    timing: :on_day,
    deadline: each(3, 4, 5),
    condition: conditions[each(0..3)],
  }

  var reign = staged(2, 0, each(0, 2), [first, second])
  answer(edit reign, first)
  reign.beg_grace(1)

  (twin, petition) = (as_if_promised_later(reign), reign.audience[0])
  expect objection(reign, petition, second) == objection(twin, petition, second)
  expect cautions(reign, petition, second) == cautions(twin, petition, second)
}

test "a promise that hangs on a graced one keeps its own day, and may lapse first" {
  var reign = Reign(1)
  answer(edit reign, Terms { deed: :rain, timing: :on_day, deadline: 2 })
  answer(edit reign, Terms { deed: :dry, timing: :on_day, deadline: 3, condition: :broken(1) })

  expect Forecast(reign).outcomes.map(outcome => outcome.status)
    == [:ended(:broken, 2), :ended(:kept, 3)]
  reign.beg_grace(1)
  expect Forecast(reign).outcomes.map(outcome => outcome.status)
    == [:ended(:broken, 3), :ended(:never_triggered, 2)]
}
