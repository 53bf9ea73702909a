// The forecast in words. Each says "would", so that none reads as something that has happened.
import ./calendar { Day, date }
import ./clerk { Clash }
import ./forecast { Forecast, Outcome }
import ./ledger { Ledger }
import ./promise { Ending }
import ./wording { cited }

table ending_phrase(ending: Ending) -> Str {
  :kept            => "be kept"
  :broken          => "be broken"
  :released        => "be released"
  :never_triggered => "end as never triggered"
}

// Returns the rest of a sentence about a promise, as in "would be kept on the 3rd of Spring".
pub fn prediction(outcome: Outcome) -> Text {
  end: Text = match outcome.status {
    :ended(how, day) => "{ending_phrase(how)} on the {date(day)}"
    else => "still be open when the almanac ends"
  }

  set_off_on = outcome.set_off_on else return "would {end}"
  "would be set off on the {date(set_off_on)}, and {end}"
}

pub fn clash_prediction(clash: Clash, ledger: Ledger) -> Text {
  "{cited(clash.first, ledger)} and {cited(clash.second, ledger)} would clash "
    + "over the {clash.bay.title} {clash.setting.lever} on the {date(clash.day)}."
}

// A note that's short enough to go under a day in the almanac.
pub data Jotting { words: Text, is_grave: Bool = false }

pub fn jottings(forecast: Forecast, day: Day) -> List<Jotting> {
  var notes = List<Jotting>()
  if forecast.for_day(day) is some(outlook) {
    for Clash { first, second, .. } in outlook.clashes {
      notes.push(Jotting { words: "No. {first} & No. {second} would clash", is_grave: true })
    }
  }

  for Outcome { number, set_off_on, status } in forecast.outcomes {
    if set_off_on == day {
      notes.push(Jotting { words: "No. {number} would be set off" })
    }

    if status is :ended(how, ended_on) and ended_on == day {
      end = if how == :never_triggered { "lapse" } else { ending_phrase(how) }
      notes.push(Jotting { words: "No. {number} would {end}", is_grave: how == :broken })
    }
  }

  if forecast.deposal?.day == day {
    notes.push(Jotting { words: "You would be deposed", is_grave: true })
  }

  notes
}
