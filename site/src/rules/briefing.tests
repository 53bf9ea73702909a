import ../testing/samples { pledge }
import ../testing/stewards { erratic_stages }
import ./hall { Bay, Setting }
import ./people { Person }

fn warning_on_the_fifth(day: Day, bay: Bay, setting: Setting) -> Text {
  var ledger = Ledger()
  for holder in Person.all { ledger.make(pledge(holder, :rain, :on_day, day)) }
  warning(Clash { day, bay, setting, first: 2, second: 7, is_certain: true }, 5, ledger)
}

test warning_on_the_fifth {
  5, :west, :open   => "Today, No. 2 (Fitch Riser) needs the West vent open, and No. 7 (Wren Trestle) needs it shut."
  5, :middle, :shut => "Today, No. 2 (Fitch Riser) needs the Middle vent shut, and No. 7 (Wren Trestle) needs it open."
  5, :east, :lit    => "Today, No. 2 (Fitch Riser) needs the East furnace lit, and No. 7 (Wren Trestle) needs it cold."
  7, :west, :cold   => "On the 1st of Summer, No. 2 (Fitch Riser) needs the West furnace cold, and No. 7 (Wren Trestle) needs it lit."
}

test "her question quotes, once each, just the promises that the day and its night break" (
  seed: Int,
) {
  for morning in erratic_stages(seed) {
    if morning.phase != :morning { continue }
    var evening = copy morning
    evening.play_day(morning.clashes_today())
    var night = copy evening
    night.pass_night()

    notes = concerns(morning, morning.clashes_today())
    for i, promise in morning.ledger.promises {
      named = "No. {promise.number}: {quoted(promise)}"
      var expected = List<Text>()
      if night.ledger.promises[i].status == :ended(:broken, morning.day) {
        is_by_deposal = evening.ledger.promises[i].is_open()
        expected.push(
          if is_by_deposal { "The deposal will break {named}" } else { "You’ll break {named}" }
        )
      }

      expect notes.filter(note => note.contains("break No. {promise.number}:")) == expected
    }
  }
}
