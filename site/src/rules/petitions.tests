import ../testing/samples { pledge, sunny }

test "every reign opens with the barley and the wedding" (seed: Int) {
  asks = petitions_on(seed, 1, Ledger()).map(petition => (petition.person, petition.ask))
  expect asks == [
    (Person.hob, Terms { deed: :rain, timing: :by_day, deadline: 3 }),
    (Person.wren, Terms { deed: :dry, timing: :on_day, deadline: 3 }),
  ]
}

// Promises everyone just what they ask for. That fails if the ledger won't take some ask.
fn year_of_petitions(seed: Int) -> List<Petition> {
  var ledger = Ledger(), heard = List<Petition>()
  for day in 1..=24 {
    for petition in petitions_on(seed, day, ledger) {
      ask = petition.ask
      expect day < ask.deadline <= horizon(day)
      ledger.make(
        pledge(petition.person, ask.deed, ask.timing, ask.deadline, condition: ask.condition)
      )
      heard.push(petition)
    }

    ledger.settle(sunny(day))
  }

  heard
}

test "a year has 36 different petitions, and each can be promised as it's asked" (seed: Int) {
  heard = year_of_petitions(seed)
  expect Set.of(heard.map(petition => petition.id)).size == 36
  expect Set.of(heard.map(petition => petition.speech)).size == 36
  expect heard.all(petition => is_in_season(petition.ask.deed, season_of(petition.ask.deadline)))
}

test "some petitions hang on other promises, and say so" {
  heard = year_of_petitions(1)
  expect heard.any(petition => petition.ask.condition is some(:kept(_)))
  expect heard.any(petition => petition.ask.condition is some(:broken(_)))
  for petition in heard {
    expect (petition.ask.condition is some(:kept(_)))
      == petition.speech.contains("If they get theirs")
    expect (petition.ask.condition is some(:broken(_))) == petition.speech.contains("a wager")
  }
}

test "nobody follows a neighbor's date into winter to ask for a breeze" {
  expect year_of_petitions(11)
    .all(petition => petition.ask.deed != :breeze or petition.ask.deadline < 19)
}
