// Holds the clerk's cautions to what can really happen. Each test draws a few promises in one bay,
// and then plays the next four days in every way that there is.
import random { Rng }
import ./advice { cautions }
import ./calendar { Day }
import ./hall { all_levers }
import ./promise { Promise }
import ./reign { Reign, staged }
import ./terms { Condition, Deed, Omen, Terms, Timing }

// `notes` has the cautions about the newest promise, and `all_notes` those about any. `futures` has
// every morning and evening that can follow.
data Trial { notes: List<Text>, all_notes: List<Text>, futures: List<Reign> }

fn Trial.says(self, words: Str) -> Bool { @notes.any(note => note.contains(words)) }

fn Trial.can_be(self, is_so: fn(Promise) -> Bool) -> Bool {
  @futures.any(reign => is_so(reign.ledger.promises.last() else panic("nothing was sealed")))
}

fn pick<T: Copy + Owned>(edit rng: Rng, items: [T]) -> T { items[rng.below(items.size)] }

fn futures_of(morning: Reign, last_day: Int) -> List<Reign> {
  var found: List<Reign> = [morning]
  for levers in all_levers {
    var reign = copy morning
    reign.set_levers(:middle, levers) catch _ { continue }
    reign.play_day(reign.clashes_today())
    found.push(reign)
    if reign.day == last_day { continue }
    reign.pass_night()
    found.append(futures_of(reign, last_day))
  }

  found
}

// Each promise is given a timing and a deadline at random. Returns none if one can't be sealed.
fn try_out(edit rng: Rng, promises: [(Deed, Condition?)]) -> Trial? {
  days: List<Day> = [2, 8, 11, 14, 17, 19]
  today = pick(edit rng, days)
  var asks = List<Terms>()
  for (deed, condition) in promises {
    deadline = today + max(rng.below(4), rng.below(4))
    asks.push(Terms { deed, timing: pick(edit rng, Timing.all), deadline, condition })
  }

  var reign = staged(today, rng.below(7), rng.below(4), asks)
  var notes = List<Text>(), all_notes = List<Text>()
  for petition in copy reign.audience {
    notes = cautions(reign, petition, petition.ask)
    all_notes.extend(notes)
    reign.seal(petition, petition.ask) catch _ { return none }
  }

  Trial { notes, all_notes, futures: futures_of(reign, today + 3) }
}

fn any_deed(edit rng: Rng) -> Deed { pick(edit rng, Deed.all) }

fn any_omen(edit rng: Rng) -> Condition? { :weather(pick(edit rng, Omen.all), :trencher) }

fn hung_on(edit rng: Rng, number: Int) -> Condition? {
  if rng.chance(0.5) { :kept(number) } else { :broken(number) }
}

fn any_condition(edit rng: Rng, older: Int) -> Condition? {
  match rng.below(older + 2) {
    0 => none
    1 => any_omen(edit rng)
    drawn => hung_on(edit rng, drawn - 1)
  }
}

fn any_promises(edit rng: Rng) -> List<(Deed, Condition?)> {
  var promises = List<(Deed, Condition?)>()
  for older in 0..=rng.below(3) {
    promises.push((any_deed(edit rng), any_condition(edit rng, older)))
  }

  promises
}

fn is_set_off(promise: Promise) -> Bool { promise.triggered_on is not none }

fn is_kept(promise: Promise) -> Bool { promise.status is :ended(:kept, _) }

test "she says just when some weather, or a chain of vents, can't come in time" (seed: Int) {
  var rng = random.new(seed)
  var chain: List<(Deed, Condition?)> = [(:open_vent, any_condition(edit rng, 0))]
  for number in 1..=rng.below(3) { chain.push((:open_vent, hung_on(edit rng, number))) }
  if chain is [(_, none)] { return }
  trial = try_out(edit rng, chain) else return
  expect trial.says("can’t come true") != trial.can_be(is_set_off)
}

test "she cautions against a lone promise just when no play could keep it" (seed: Int) {
  var rng = random.new(seed)
  deed = any_deed(edit rng)
  trial = try_out(edit rng, [(deed, none)]) else panic("it wasn't sealed")
  expect trial.notes.is_empty() == trial.can_be(is_kept)
}

test "she speaks of coal just when there's too little to keep every promise" (seed: Int) {
  var rng = random.new(seed)
  promises: List<(Deed, Condition?)> = List.filled(rng.between(1, 4), (:warmth, none))
  trial = try_out(edit rng, promises) else panic("they weren't sealed")
  expect trial.all_notes.any(note => note.contains("coal"))
    != trial.futures.any(reign => reign.ledger.promises.all(is_kept))
}

test "whatever is promised, she never rules out what could happen" (seed: Int) {
  var rng = random.new(seed)
  promises = any_promises(edit rng)
  trial = try_out(edit rng, promises) else return
  expect not (trial.says("can’t come true") and trial.can_be(is_set_off))
  expect not (trial.says("can’t be done") and trial.can_be(is_kept))
}
