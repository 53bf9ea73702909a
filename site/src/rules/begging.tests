// Holds each question to what really follows a yes.
import random { Rng }
import ../testing/moves { answer_all_as_asked, pass_day }
import ../testing/samples { pick, rainy, sunny }
import ../testing/stewards { erratic_stages }
import ./briefing { warning }
import ./clerk { clashes_ahead }
import ./hall { Village }
import ./ledger { Ledger }
import ./reign { staged }
import ./terms { Condition, Terms, Timing }

// `warnings` has the paragraphs that follow the quotation and the price.
data Yes { number: Int, is_grace: Bool, warnings: List<Text>, after: Reign }

fn Yes.says(self, words: Str) -> List<Text> { @warnings.filter(note => note.contains(words)) }

fn warnings_in(question: Str) -> List<Text> {
  question.split_text("\n\n").list()[2..].map(part => Text(part))
}

// Says yes to each question that this morning offers.
fn every_yes(reign: Reign) -> List<Yes> {
  var found = List<Yes>()
  for promise in reign.ledger.promises {
    number = promise.number
    var after = copy reign
    if reign.can_beg_grace(number) {
      after.beg_grace(number)
      warnings = warnings_in(grace_question(reign, promise))
      found.push(Yes { number, is_grace: true, warnings, after })
    }

    after = reign
    after.beg_release(number) catch _ { continue }
    warnings = warnings_in(release_question(reign, promise))
    found.push(Yes { number, is_grace: false, warnings, after })
  }

  found
}

fn erratic_yeses(seed: Int) -> List<Yes> { erratic_stages(seed).flat_map(every_yes) }

fn deposed_tonight(take reign: Reign) -> Village? {
  pass_day(edit reign, may_clash: true)
  if reign.phase is :over(:deposed(by)) { by } else { none }
}

test "a question warns of just the deposal and the clashes that follow a yes" (seed: Int) {
  for yes in erratic_yeses(seed) {
    var expected = List<Text>()
    if deposed_tonight(yes.after) is some(village) {
      expected.push(
        "{village.title} would depose you today, if you then played the day as it stands."
      )
    }

    expected.extend(yes.says("never be triggered"))
    for clash in clashes_ahead(yes.after) {
      if yes.is_grace and [clash.first, clash.second].has(yes.number) {
        expected.push(warning(clash, yes.after.day, yes.after.ledger))
      }
    }

    expect yes.warnings == expected
  }
}

test "erratic reigns reach each kind of warning" {
  yeses = List.filled_by(10, seed => erratic_yeses(seed)).flat_map(found => found)
  for words in ["depose", "never be triggered", "needs"] {
    expect yeses.count(yes => not yes.says(words).is_empty()) > 10
  }
}

// Returns a morning with a few promises of rain that hang on each other, whatever the cloud and
// coal.
fn tangle(edit rng: Rng) -> Reign {
  var asks = List<Terms>()
  for older in 0..6 {
    parent = rng.between(max(older - 2, 0), older)
    conditions: List<Condition?> = if parent == 0 {
      [none, none, :weather(:rain, :cushion)]
    } else {
      [:kept(parent), :broken(parent)]
    }

    asks.push(Terms {
      deed: :rain,
      timing: pick(edit rng, Timing.all),
      deadline: 2 + older + rng.below(3),
      condition: pick(edit rng, conditions),
    })
  }

  var reign = staged(2, rng.below(7), rng.below(2), asks)
  for petition in copy reign.audience {
    reign.seal(petition, petition.ask) catch _ {}
  }

  for _ in 0..rng.below(3) { pass_day(edit reign) }

  reign
}

// Tries rain and sun on each day that's left, as if there were always the cloud for either.
fn can_be_set_off(number: Int, ledger: Ledger) -> Bool {
  promise = ledger.promises[number - 1]
  if promise.status != :waiting { return promise.triggered_on is not none }

  day = ledger.days_played + 1
  [rainy(day), sunny(day)].any(played => {
    var next = copy ledger
    next.settle(played)
    can_be_set_off(number, next)
  })
}

test "a question names just the dependent promises that no weather could then set off" (seed: Int) {
  var rng = random.new(seed)
  for yes in every_yes(tangle(edit rng)) {
    var family: List<Int> = [yes.number], expected = List<Text>()
    for promise in yes.after.ledger.promises {
      some(:kept(parent) | :broken(parent)) = promise.pledge.terms.condition else continue
      if not family.has(parent) { continue }
      family.push(promise.number)
      if promise.status == :waiting and not can_be_set_off(promise.number, yes.after.ledger) {
        expected.push("No. {promise.number} would never be triggered, at a cost of 6 in Trencher.")
      }
    }

    expect yes.says("never be triggered") == expected
  }
}

test "a lapse is named even if it was coming anyway, since a release has cut the chain" {
  var reign = Reign(1)
  (hob, wren) = (copy reign.audience[0], copy reign.audience[1])
  reign.seal(hob, hob.ask)
  reign.seal(wren, Terms { ..wren.ask, deadline: 4, condition: :kept(1) })
  pass_day(edit reign)
  gammer = copy reign.audience[0]
  reign.seal(gammer, Terms { deed: :warmth, timing: :by_day, deadline: 6, condition: :kept(2) })
  expect grace_warnings(reign, 1).is_empty()

  reign.beg_release(2)
  expect grace_warnings(reign, 1)
    == ["No. 3 would never be triggered, at a cost of 7 in Threshold."]
}

test "the questions follow a chain of 36 promises, which is all that a reign can have" {
  asks = List.filled_by(36, older => Terms {
    deed: :open_vent,
    timing: :by_day,
    deadline: if older == 0 { 11 } else { 12 },
    condition: if older == 0 { none } else { :kept(older) },
  })

  var reign = staged(1, 0, 6, asks)
  answer_all_as_asked(edit reign)

  // After a release, the other 35 all lapse tonight, which is more than Trencher will bear.
  notes = release_warnings(reign, 1)
  expect notes[0].starts_with("Trencher would depose you today") and notes.size == 1 + 35

  // No. 1 can be kept on the 1st day, and No. 12 on the 12th, which is too late for No. 13.
  expect grace_warnings(reign, 1)[0].starts_with("No. 13 ") and grace_warnings(reign, 1).size == 24
}
