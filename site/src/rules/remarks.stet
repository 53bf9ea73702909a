// What petitioners say about the promises that they hold. The clerk quotes a promise by `quoted`,
// in wording.stet, and the ledger's table shows its words by themselves.
import ./ledger { Ledger }
import ./people { Person }
import ./promise { Promise, Status }

pub type Mood = hopeful | pleased | angry | wry

pub data Remark { lead: Text, quotation: Text, comment: Text }

pub table mood_of(status: Status) -> Mood {
  :waiting or :active => :hopeful
  :ended(:kept, _)    => :pleased
  :ended(:broken, _)  => :angry
  else                => :wry
}

const leads: List<Text> = [
  "Your very words:",
  "You said,",
  "I had it written down:",
  "You told me,",
]

pub fn remark_on(promise: Promise, ledger: Ledger) -> Remark {
  claim result.quotation == promise.pledge.words

  Remark {
    lead: leads[promise.number.floor_mod(leads.size)],
    quotation: promise.pledge.words,
    comment: comment_on(promise, ledger),
  }
}

fn comment_on(promise: Promise, ledger: Ledger) -> Text {
  match promise.status {
    :waiting => "I’m still watching for it."
    :active if promise.triggered_on is not none =>
      "Well, it has happened, and now I hold you to it."
    :active => "I haven’t forgotten."
    :ended(:kept, _) => thanks(promise.pledge.holder)
    :ended(:broken, _) => reproach(promise.pledge.holder)
    :ended(:released, _) => "I let you off, but don’t ask {promise.village().title} again."
    :ended(:never_triggered, _) if was_dodged(promise, ledger) =>
      "You did break it, and were gone before I could hold you to this."
    :ended(:never_triggered, _) if promise.pledge.is_hedged => "What a useful little word “if” is."
    :ended(:never_triggered, _) => "It never came to that, so we’re square."
  }
}

// Leaving office breaks promises without setting off those that hung on their breaking.
fn was_dodged(lapsed: Promise, ledger: Ledger) -> Bool {
  terms = lapsed.pledge.terms
  some(:broken(number)) = terms.condition else return false
  ledger.find(number)?.status is some(:ended(:broken, day)) and day < terms.deadline
}

table thanks(person: Person) -> Str {
  :odile  => "And it came out in the wash. I’d starch a flag for you."
  :fitch  => "And it was glorious! Hardly anyone was hurt."
  :bram   => "And so you did. You’re growing on me, Steward."
  :gammer => "And you did it. That makes one steward in twelve."
  :hob    => "And so it was. There’s a place at our table for you. Well, on it."
  :marl   => "Full weight, and no thumb on the scale. Thank you."
  :wren   => "A vow made and kept! I could marry you off tomorrow."
  :morel  => "And you did. We think well of you, down in the dark."
  :tansy  => "And you meant it. I’ve told the bees."
  :ulric  => "And it went down beautifully. I’m naming a barrel after you."
  :damask => "It was adequate. I don’t say that lightly."
  :pip    => "And you really did! The moths are all of a flutter."
}

table reproach(person: Person) -> Str {
  :odile  => "That’s a stain that won’t come out."
  :fitch  => "I’ve been let down from great heights before, but never like this."
  :bram   => "We only live on a doormat, Steward. Don’t take us for one."
  :gammer => "The other eleven talked like that, too."
  :hob    => "You’ll reap what you’ve sown, which is more than I shall."
  :marl   => "Chaff, every word."
  :wren   => "I’ve known grooms who left by the window with more honor."
  :morel  => "Kept in the dark and fed on muck. I know how it’s done."
  :tansy  => "I’ve told the bees. I’ve told them where you live."
  :ulric  => "All froth and no beer."
  :damask => "I shall be repeating that to everyone I know."
  :pip    => "I believed you. I told the little ones."
}

// Returns the promise that a returning petitioner brings up.
pub fn last_promise_to(person: Person, ledger: Ledger) -> read Promise? {
  claim if result is some(promise) {
    promise.pledge.holder == person and ledger.promises.has(promise)
  }

  claim (result is none) == (every promise in ledger.promises { promise.pledge.holder != person })

  ledger.promises.last_where(promise => promise.pledge.holder == person)
}
