import ../testing/moves { answer_all_as_asked }
import ./foresight { Foresight }
import ./reign { staged }

test "each answer rules out a start that the one before it allows" {
  // It's day 8. No. 1 can't be kept before day 10, so No. 2 can't start before day 11. Its rain
  // can't fall at all, since no cloud gathers in summer and there's no coal to brew one.
  vent = Terms { deed: :open_vent, timing: :on_day, deadline: 10 }
  rain = Terms { deed: :rain, timing: :by_day, deadline: 11, condition: :kept(1) }
  warmth = Terms { deed: :warmth, timing: :by_day, deadline: 12, condition: :kept(2) }
  var reign = staged(8, 0, 0, [vent, rain, warmth])
  answer_all_as_asked(edit reign)

  third = reign.ledger.promises[2]
  expect earliest_deadline(warmth, reign.ledger) == 10
  expect earliest_start_by_dates(third, reign.ledger.promises, 8) == 12
  expect Foresight(reign, third).earliest_start(third) is none
}
