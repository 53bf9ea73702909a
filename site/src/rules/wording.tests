import ./samples { pledge }

test "a plain promise names its deed, its place and its day" {
  ledger = Ledger()
  expect sentence(Terms { deed: :rain, timing: :by_day, deadline: 3 }, :trencher, ledger)
    == "I will bring rain to Trencher by the 3rd of Spring."
  expect sentence(Terms { deed: :cold_furnace, timing: :daily, deadline: 8 }, :cushion, ledger)
    == "I will leave the East furnace cold every day through the 2nd of Summer."
}

test "a condition comes first, and names whoever holds the other promise" {
  var ledger = Ledger()
  ledger.make(pledge(:hob, :rain, :on_day, 2))
  terms = Terms { deed: :warmth, timing: :on_day, deadline: 5, condition: :broken(1) }
  expect sentence(terms, :cushion, ledger)
    == "If I break my word to Hob Saltcellar (No. 1) before the 5th of Spring, I will make Cushion warm on that day."
  expect request(terms, ledger) == "Warmth on the 5th of Spring, if you break No. 1"

  watchful = Terms { ..terms, timing: :daily, condition: :weather(:frost, :banister) }
  expect sentence(watchful, :cushion, ledger)
    == "If frost comes to Banister before the 5th of Spring, I will make Cushion warm from the next morning through that day."
}
