fn grant_next(edit reign: Reign) {
  petition = copy reign.audience[0]
  reign.seal(petition, petition.ask)
}

fn skip_day(edit reign: Reign) {
  reign.play_day(reign.clashes_today())
  reign.pass_night()
}

fn promised_both() -> Reign {
  var reign = Reign(1)
  grant_next(edit reign)
  grant_next(edit reign)
  reign
}

test "a promise buys loyalty at once, a refusal costs some, and nobody is answered twice" {
  var reign = Reign(1)
  (hob, wren) = (copy reign.audience[0], copy reign.audience[1])
  reign.seal(hob, hob.ask)
  reign.refuse(wren)
  expect reign.seal(hob, hob.ask) fails Refusal.out_of_turn
  expect reign.refuse(wren) fails Refusal.out_of_turn
  expect reign.loyalties.levels == [35, 35, 41, 32, 35, 35]
}

test "a worthless or far-off promise isn't taken" {
  var reign = Reign(1)
  hob = copy reign.audience[0]
  expect reign.seal(hob, Terms { ..hob.ask, deed: :dry }) fails Refusal.worthless
  expect reign.seal(hob, Terms {
    ..hob.ask,
    timing: :daily,
    deadline: 13,
  }) fails Refusal.too_far_off
}

test "a day with a clash isn't played until the warning has been heard" {
  var reign = promised_both()
  skip_day(edit reign)
  skip_day(edit reign)
  expect reign.audience.map(petition => petition.person.village) == [:threshold]
  expect reign.play_day([]) fails Refusal.unwarned
  reign.play_day(reign.clashes_today())
  expect reign.play_day(reign.clashes_today()) fails Refusal.out_of_turn

  // Hob's rain is broken, which everyone hears of, and Wren's wedding is kept. Threshold's
  // petitioner goes unheard.
  entry = reign.diary[2]
  expect Village.all.map(village => entry.after.at(village) - entry.before.at(village))
    == [-1, -4, -15, 1, -1, -1]
}

test "a village releases the steward only once" {
  var reign = promised_both()
  reign.beg_release(2)
  expect reign.loyalties.at(:underboard) == 33
  expect reign.beg_release(2) fails Refusal.favor_spent
  expect reign.has_favor(:trencher)
}

test "a furnace burns a sack, and none is lit from an empty cellar" {
  var reign = Reign(1)
  for _ in 0..2 {
    for bay in Bay.all { reign.set_levers(bay, Levers { is_lit: true }) }
    skip_day(edit reign)
  }

  expect reign.coal == 0 and fuel_for(reign.levers) == 0
  expect reign.set_levers(:east, Levers { is_lit: true }) fails Refusal.no_coal
}

test "abdicating breaks all that's owed" {
  var reign = promised_both()
  reign.abdicate()
  expect reign.ledger.promises.all(promise => promise.status == :ended(:broken, 1))
  expect reign.play_day([]) fails Refusal.out_of_turn
}

test "a reign reads back as it was saved, unless it has been tampered with" {
  saved = json.encode(promised_both())
  expect json.try_decode<Reign>(saved) == promised_both()
  expect json.try_decode<Reign>(saved.replace(`"number":2`, `"number":1`)) is none
}

// Returns a morning on which Hob asks for each of these in turn. No wind blows for three nights,
// and the villages are too loyal to rebel, or to stint on the tithe.
pub fn staged(day: Day, cloud: Cloud, coal: Int, asks: [Terms]) -> Reign {
  var seed = 0
  while [0, 1, 2].any(night => wind_on(seed, day + night) != :still) { seed += 1 }

  var reign = Reign(seed)
  while reign.day < day {
    skip_day(edit reign)
    reign.loyalties = Loyalties { levels: [100; 6] }
  }

  audience =
    List.filled_by(asks.size, id => Petition { id, person: :hob, ask: asks[id], speech: "" })
  Reign { ..reign, audience, clouds: by_bay(_ => cloud), coal }
}
