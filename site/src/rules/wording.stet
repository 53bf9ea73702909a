// Turns a promise's terms into the sentence that the steward speaks, and gives the phrases in which
// the clerk cites and quotes it.
import ./calendar { date }
import ./clerk { Clash }
import ./hall { Village, opposite }
import ./ledger { Ledger }
import ./promise { Promise }
import ./terms { Condition, Deed, Terms, Timing }

table deed_phrase(deed: Deed, village: Village) -> Text {
  :rain         | _ => "bring rain to {village.title}"
  :dry          | _ => "keep {village.title} dry"
  :warmth       | _ => "make {village.title} warm"
  :sunshine     | _ => "let the sun shine on {village.title}"
  :breeze       | _ => "send a breeze through {village.title}"
  :snow         | _ => "bring snow to {village.title}"
  :open_vent    | _ => "have the {village.bay.title} vent open"
  :shut_vent    | _ => "have the {village.bay.title} vent shut"
  :lit_furnace  | _ => "have the {village.bay.title} furnace lit"
  :cold_furnace | _ => "leave the {village.bay.title} furnace cold"
}

pub fn condition_phrase(condition: Condition, ledger: Ledger) -> Text {
  match condition {
    :weather(omen, village) => "{omen.phrase} {village.title}"
    :kept(number) => "I keep {promise_phrase(number, ledger)}"
    :broken(number) => "I break {promise_phrase(number, ledger)}"
  }
}

fn promise_phrase(number: Int, ledger: Ledger) -> Text {
  promise = ledger.find(number) else return "promise No. {number}"
  "my word to {promise.pledge.holder.full_name} (No. {number})"
}

// Refers to a promise by its number and its holder, as in "No. 1 (Hob Saltcellar)".
pub fn cited(number: Int, ledger: Ledger) -> Text {
  promise = ledger.find(number) else return "No. {number}"
  "No. {number} ({promise.pledge.holder.full_name})"
}

// Says what each side of a clash needs. `second` is how to speak of the newer promise, which may
// still be a draft.
pub fn opposed_needs(clash: Clash, ledger: Ledger, second: Str) -> Text {
  lever = "{clash.bay.title} {clash.setting.lever}"
  "{cited(clash.first, ledger)} needs the {lever} {clash.setting.name}, "
    + "and {second} needs it {opposite(clash.setting).name}."
}

// A promise's words never change, so this has to go beside them wherever they're shown.
pub fn grace_note(promise: Promise) -> Text? {
  if not promise.has_grace { return none }
  "With a day’s grace, due {promise.pledge.terms.timing.phrase} the {date(promise.deadline())}."
}

// Returns a promise's words in quotation marks, and then its new day if it has had grace.
pub fn quoted(promise: Promise) -> Text {
  note = grace_note(promise) else return "“{promise.pledge.words}”"
  "“{promise.pledge.words}” {note}"
}

table after_condition(timing: Timing) -> Str {
  :on_day => "on that day"
  :by_day => "afterward, by that day"
  :daily  => "from the next morning through that day"
}

pub fn sentence(terms: Terms, village: Village, ledger: Ledger) -> Text {
  deed = deed_phrase(terms.deed, village)
  day = "the {date(terms.deadline)}"
  condition = terms.condition else return "I will {deed} {terms.timing.phrase} {day}."
  "If {condition_phrase(condition, ledger)} before {day}, I will {deed} {after_condition(terms.timing)}."
}

// Returns a petitioner's request in short, as in "Rain by the 3rd of Spring".
pub fn request(ask: Terms, ledger: Ledger) -> Text {
  wish = "{ask.deed.title} {ask.timing.phrase} the {date(ask.deadline)}"
  match ask.condition {
    none => wish
    some(:kept(number)) => "{wish}, if you keep {cited(number, ledger)}"
    some(:broken(number)) => "{wish}, if you break {cited(number, ledger)}"
    some(condition) => "{wish}, if {condition_phrase(condition, ledger)}"
  }
}
