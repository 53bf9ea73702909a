import ../testing/samples { pledge }
import ./terms { Deed }

const wedding = Terms { deed: :dry, timing: :on_day, deadline: 5 }
const barley = Terms { deed: :rain, timing: :by_day, deadline: 5 }
const hay = Terms { deed: :sunshine, timing: :daily, deadline: 5 }

fn worth_by_deadline(ask: Terms, offer: Terms) -> List<Int> {
  days: List<Day> = [3, 4, 5, 6, 7, 8]
  days.map(deadline => appraise(ask, Terms { ..offer, deadline }, 3))
}

test "a half measure is worth half, and the opposite of the wish nothing" {
  worths = Deed.all.map(deed => appraise(wedding, Terms { ..wedding, deed }, 1))
  expect worths == [0, 6, 2, 2, 0, 0, 0, 3, 0, 0]
}

test "a date can be moved at a price" {
  expect worth_by_deadline(wedding, wedding) == [2, 4, 6, 4, 2, 0]
  expect worth_by_deadline(barley, barley) == [6, 6, 6, 4, 2, 0]
  expect worth_by_deadline(hay, hay) == [2, 4, 6, 6, 6, 6]
}

test "a vaguer promise buys less, and a longer one more" {
  expect appraise(wedding, Terms { ..wedding, timing: :by_day }, 3) == 3
  expect appraise(hay, Terms { ..hay, timing: :on_day }, 3) == 3
  expect worth_by_deadline(wedding, Terms { ..wedding, timing: :daily }) == [2, 5, 8, 9, 9, 9]
}

test "a condition halves the worth unless it was asked for, and dropping one adds to it" {
  hedged = Terms { ..barley, condition: :kept(1) }
  expect appraise(barley, hedged, 1) == 3
  expect appraise(hedged, hedged, 1) == 6
  expect appraise(hedged, barley, 1) == 8
  expect appraise(hedged, Terms { ..barley, condition: :broken(1) }, 1) == 3
}

test "each ending has its price" {
  plain = pledge(:hob, :rain, :on_day, 3)
  expect Ending.all.map(ending => reckoning(plain, ending)) == [2, -15, -8, -6]
  expect reckoning(Pledge { ..plain, worth: 3, is_hedged: true }, :never_triggered) == -7
}
