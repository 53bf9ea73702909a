// Holds the clerk's cautions to what can really happen. Each test draws a few promises in one bay,
// and then plays the next four days in every way that there is.
import random { Rng }
import ../testing/samples { pick }
import ./advice { cautions }
import ./calendar { Day, date }
import ./clerk { Clash, clashes_ahead }
import ./hall { all_levers }
import ./promise { Promise }
import ./reign { Reign, staged }
import ./terms { Condition, Deed, Omen, Terms, Timing }

// `notes` has the cautions about the newest promise, and `all_notes` those about any. `futures` has
// every morning and evening that can follow.
data Trial { notes: List<Text>, all_notes: List<Text>, futures: List<Reign> }

fn Trial.says(self, words: Str) -> Bool { @notes.any(note => note.contains(words)) }

fn Trial.can_be(self, is_so: fn(Promise) -> Bool) -> Bool {
  @futures.any(reign => is_so(reign.ledger.promises.last() else panic("nothing was sealed")))
}

// Returns each clash that the clerk's desk could come to post.
fn Trial.clashes(self) -> List<Clash> {
  @futures.filter(reign => reign.phase == :morning).flat_map(clashes_ahead)
}

fn futures_of(morning: Reign, last_day: Int) -> List<Reign> {
  var found: List<Reign> = [morning]
  for levers in all_levers {
    var reign = copy morning
    reign.set_levers(:middle, levers) catch _ { continue }
    reign.play_day(reign.clashes_today())
    found.push(reign)
    if reign.day == last_day { continue }
    reign.pass_night()
    found.append(futures_of(reign, last_day))
  }

  found
}

// Each promise is given a timing and a deadline at random.
fn try_out(edit rng: Rng, promises: [(Deed, Condition?)]) -> Trial? {
  today = any_day(edit rng)
  var asks = List<Terms>()
  for (deed, condition) in promises {
    deadline = today + max(rng.below(4), rng.below(4))
    asks.push(Terms { deed, timing: pick(edit rng, Timing.all), deadline, condition })
  }

  play_out(edit rng, today, asks)
}

// Returns none if one of the promises can't be sealed.
fn play_out(edit rng: Rng, today: Day, asks: [Terms]) -> Trial? {
  var reign = staged(today, rng.below(7), rng.below(4), asks)
  var notes = List<Text>(), all_notes = List<Text>()
  for petition in copy reign.audience {
    notes = cautions(reign, petition, petition.ask)
    all_notes.extend(notes)
    reign.seal(petition, petition.ask) catch _ { return none }
  }

  Trial { notes, all_notes, futures: futures_of(reign, today + 3) }
}

// These are in each season, and just before two of the tithes.
fn any_day(edit rng: Rng) -> Day { pick(edit rng, [2, 8, 11, 14, 17, 19]) }

fn any_deed(edit rng: Rng) -> Deed { pick(edit rng, Deed.all) }

fn any_omen(edit rng: Rng) -> Condition? { :weather(pick(edit rng, Omen.all), :trencher) }

fn hung_on(edit rng: Rng, number: Int) -> Condition? {
  if rng.chance(0.5) { :kept(number) } else { :broken(number) }
}

fn any_ending(edit rng: Rng, older: Int) -> Condition? {
  number = rng.below(older + 1)
  if number == 0 { none } else { hung_on(edit rng, number) }
}

fn any_condition(edit rng: Rng, older: Int) -> Condition? {
  if rng.chance(0.4) { any_omen(edit rng) } else { any_ending(edit rng, older) }
}

fn any_promises(edit rng: Rng) -> List<(Deed, Condition?)> {
  var promises = List<(Deed, Condition?)>()
  for older in 0..=rng.below(3) {
    promises.push((any_deed(edit rng), any_condition(edit rng, older)))
  }

  promises
}

fn is_set_off(promise: Promise) -> Bool { promise.triggered_on is not none }

fn is_kept(promise: Promise) -> Bool { promise.status is :ended(:kept, _) }

fn is_kept_early(promise: Promise) -> Bool {
  promise.status is :ended(:kept, day) and day < promise.pledge.terms.deadline
}

test "she says just when some weather, or a chain of vents, can't come in time" (seed: Int) {
  var rng = random.new(seed)
  var chain: List<(Deed, Condition?)> = [(:open_vent, any_condition(edit rng, 0))]
  for number in 1..=rng.below(3) { chain.push((:open_vent, hung_on(edit rng, number))) }
  if chain is [(_, none)] { return }
  trial = try_out(edit rng, chain) else return
  expect trial.says("can’t come true") != trial.can_be(is_set_off)
}

test "she cautions against a lone promise just when no play could keep it" (seed: Int) {
  var rng = random.new(seed)
  deed = any_deed(edit rng)
  trial = try_out(edit rng, [(deed, none)]) else panic("it wasn't sealed")
  expect trial.notes.is_empty() == trial.can_be(is_kept)
}

test "she speaks of coal just when there's too little to keep every promise" (seed: Int) {
  var rng = random.new(seed)
  promises: List<(Deed, Condition?)> = List.filled(rng.between(1, 4), (:warmth, none))
  trial = try_out(edit rng, promises) else panic("they weren't sealed")
  expect trial.all_notes.any(note => note.contains("coal"))
    != trial.futures.any(reign => reign.ledger.promises.all(is_kept))
}

test "she says that one could be done sooner just when some play does it sooner" (seed: Int) {
  var rng = random.new(seed)
  today = any_day(edit rng)
  deed = pick(edit rng, Deed.all.filter(deed => deed.is_weather))
  contrary: Deed = if deed is :rain | :breeze | :snow { :shut_vent } else { :open_vent }
  deadline = today + rng.below(3)
  var asks = [
    Terms { deed, timing: :by_day, deadline },
    Terms { deed: contrary, timing: :on_day, deadline },
  ]
  rng.shuffle(edit asks)
  trial = play_out(edit rng, today, asks) else panic("they weren't sealed")
  expect trial.says("sooner")
    == trial.futures.any(reign => reign.ledger.promises.any(is_kept_early))
}

test "she names the first day that two promises could clash, and none if they never could" (
  seed: Int,
) {
  var rng = random.new(seed)
  var deeds = [Deed.open_vent, :cold_furnace, :shut_vent]
  rng.shuffle(edit deeds[..2])
  promises = List.filled_by(3, older => (deeds[older], any_ending(edit rng, older)))
  trial = try_out(edit rng, promises) else return
  match trial.clashes().map(clash => clash.day).min() {
    some(day) => expect trial.says("On the {date(day)}, No.")
    none => expect not trial.says("this needs it")
  }
}

test "whatever is promised, she never rules out what could happen" (seed: Int) {
  var rng = random.new(seed)
  promises = any_promises(edit rng)
  trial = try_out(edit rng, promises) else return
  expect not (trial.says("can’t come true") and trial.can_be(is_set_off))
  expect not (trial.says("can’t be done") and trial.can_be(is_kept))
  for clash in trial.clashes() {
    if clash.second == promises.size {
      expect trial.says("No. {clash.first} (Hob Saltcellar) needs")
    }
  }
}

test "as autumn ends, she never blames the season for a promise that some play keeps" (seed: Int) {
  var rng = random.new(seed)
  deed = pick(edit rng, [Deed.snow, :snow, :breeze])
  for timing in Timing.all {
    parent = Terms {
      deed: :open_vent,
      timing: pick(edit rng, Timing.all),
      deadline: rng.between(17, 19),
    }

    draft = Terms {
      deed,
      timing,
      deadline: rng.between(18, 20),
      condition: any_condition(edit rng, 1),
    }

    trial = play_out(edit rng, 17, [parent, draft]) else continue
    expect not (trial.says("out of season") and trial.can_be(is_kept))
  }
}
