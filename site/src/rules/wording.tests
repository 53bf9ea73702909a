import ../testing/samples { pledge }
import ./terms { Omen }

test "a plain promise names its deed, its place and its day" {
  ledger = Ledger()
  expect sentence(Terms { deed: :rain, timing: :by_day, deadline: 3 }, :trencher, ledger)
    == "I will bring rain to Trencher by the 3rd of Spring."
  expect sentence(Terms { deed: :cold_furnace, timing: :daily, deadline: 8 }, :cushion, ledger)
    == "I will leave the East furnace cold every day through the 2nd of Summer."
}

test "a condition comes first, and names whoever holds the other promise" {
  var ledger = Ledger()
  ledger.make(pledge(:hob, :rain, :on_day, 2))
  terms = Terms { deed: :warmth, timing: :on_day, deadline: 5, condition: :broken(1) }
  expect sentence(terms, :cushion, ledger)
    == "If I break my word to Hob Saltcellar (No. 1) before the 5th of Spring, I will make Cushion warm on that day."
  expect request(terms, ledger)
    == "Warmth on the 5th of Spring, if you break No. 1 (Hob Saltcellar)"

  watchful = Terms { ..terms, timing: :daily, condition: :weather(:frost, :banister) }
  expect sentence(watchful, :cushion, ledger)
    == "If frost comes to Banister before the 5th of Spring, I will make Cushion warm from the next morning through that day."
}

const rain_on_the_third = Terms { deed: :rain, timing: :on_day, deadline: 3 }

fn two_promises() -> Ledger {
  var ledger = Ledger()
  ledger.make(pledge(:hob, :rain, :on_day, 2))
  ledger.make(pledge(:damask, :dry, :on_day, 2))
  ledger
}

// These tables have each choice as the form offers it, and as it's then spoken. A table has to
// cover every case, so a new deed, timing or omen doesn't compile until it's written out here.
table words_for_deed(deed: Deed) -> (Str, Str) {
  :rain         => ("Rain", "bring rain to Cushion")
  :dry          => ("Dry weather", "keep Cushion dry")
  :warmth       => ("Warmth", "make Cushion warm")
  :sunshine     => ("Sunshine", "let the sun shine on Cushion")
  :breeze       => ("A breeze", "send a breeze through Cushion")
  :snow         => ("Snow", "bring snow to Cushion")
  :open_vent    => ("Vent open", "have the East vent open")
  :shut_vent    => ("Vent shut", "have the East vent shut")
  :lit_furnace  => ("Furnace lit", "have the East furnace lit")
  :cold_furnace => ("Furnace cold", "leave the East furnace cold")
}

// The last of these is for a promise that has a condition.
table words_for_timing(timing: Timing) -> (Str, Str, Str) {
  :on_day => ("On", "on", "on that day")
  :by_day => ("By", "by", "afterward, by that day")
  :daily  => ("Every day through", "every day through", "from the next morning through that day")
}

table words_for_omen(omen: Omen) -> Str {
  :rain     => "rain falls on"
  :thunder  => "thunder breaks over"
  :sunshine => "the sun shines on"
  :frost    => "frost comes to"
}

table words_for_place(village: Village) -> (Str, Str) {
  :banister   => ("Banister", "West")
  :threshold  => ("Threshold", "West")
  :trencher   => ("Trencher", "Middle")
  :underboard => ("Underboard", "Middle")
  :footstool  => ("Footstool", "East")
  :cushion    => ("Cushion", "East")
}

test "every deed and timing is offered, asked for and promised in its own words, in every village" {
  (deed, timing, village) = (each(Deed.all), each(Timing.all), each(Village.all))
  (deed_label, act_in_cushion) = words_for_deed(deed)
  (timing_label, when, when_set_off) = words_for_timing(timing)
  (place, bay) = words_for_place(village)
  act = act_in_cushion.replace("Cushion", place).replace("East", bay)
  expect deed.title == deed_label and timing.title == timing_label

  terms = Terms { deed, timing, deadline: 15 }
  expect request(terms, Ledger()) == "{deed_label} {when} the 3rd of Autumn"
  expect sentence(terms, village, Ledger()) == "I will {act} {when} the 3rd of Autumn."
  expect sentence(Terms { ..terms, condition: :weather(:frost, :trencher) }, village, Ledger())
    == "If frost comes to Trencher before the 3rd of Autumn, I will {act} {when_set_off}."
}

test "every omen is named, with the village that it's watched for in" {
  (omen, village) = (each(Omen.all), each(Village.all))
  terms = Terms { ..rain_on_the_third, condition: :weather(omen, village) }
  sign = "{words_for_omen(omen)} {words_for_place(village).0}"
  expect request(terms, Ledger()) == "Rain on the 3rd of Spring, if {sign}"
  expect sentence(terms, :cushion, Ledger())
    == "If {sign} before the 3rd of Spring, I will bring rain to Cushion on that day."
}

test "keeping a promise is never worded as breaking it, nor as someone else's" {
  conditions: List<Condition> = [:kept(1), :broken(1), :kept(2), :broken(2)]
  expect conditions.map(condition => condition_phrase(condition, two_promises())) == [
    "I keep my word to Hob Saltcellar (No. 1)",
    "I break my word to Hob Saltcellar (No. 1)",
    "I keep my word to Lady Damask (No. 2)",
    "I break my word to Lady Damask (No. 2)",
  ]
  expect request(Terms { ..rain_on_the_third, condition: :kept(2) }, two_promises())
    == "Rain on the 3rd of Spring, if you keep No. 2 (Lady Damask)"
}

test "every deadline is given its own date" {
  var deadline = 0
  for season in ["Spring", "Summer", "Autumn", "Winter"] {
    for nth in ["1st", "2nd", "3rd", "4th", "5th", "6th"] {
      deadline += 1
      expect sentence(Terms { ..rain_on_the_third, deadline }, :cushion, Ledger())
        == "I will bring rain to Cushion on the {nth} of {season}."
    }
  }
}
