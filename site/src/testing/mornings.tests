// Mornings of the first reign that several tests start from. For one that no play could reach, see
// `staged` in rules/reign.tests.
import ../rules/hall { Levers }
import ../rules/reign { Reign }
import ../rules/terms { Terms }
import ./moves { answer, answer_all_as_asked, pass_day }

// It's the 1st of Spring. Hob has been promised his rain, and Wren her dry wedding.
pub fn answered_morning() -> Reign {
  var reign = Reign(1)
  answer_all_as_asked(edit reign)
  reign
}

// It's the 3rd of Spring, and both Hob's rain and Wren's dry wedding are due. Nobody is waiting.
pub fn wedding_morning() -> Reign {
  var reign = answered_morning()
  for _ in 0..2 {
    pass_day(edit reign)
    for petition in copy reign.audience { reign.refuse(petition) }
  }

  reign
}

pub const eventful_words: List<Text> = [
  "I will have the Middle vent open by the 3rd of Spring.",
  "If I break my word to Hob Saltcellar (No. 1) before the 4th of Spring, I will keep Underboard dry from the next morning through that day.",
  "I will make Threshold warm every day through the 5th of Spring.",
  "I will make Footstool warm on the 5th of Spring.",
  "I will bring rain to Threshold on the 1st of Summer.",
]

// It's the 4th of Spring. The promises above are kept, never triggered, broken, released and
// active, and none ended on the day that it was made, or on its deadline.
pub fn eventful_morning() -> Reign {
  var reign = Reign(1)
  answer(edit reign, Terms { deed: :open_vent, timing: :by_day, deadline: 3 })
  answer(edit reign, Terms { deed: :dry, timing: :daily, deadline: 4, condition: :broken(1) })
  pass_day(edit reign)

  answer(edit reign, Terms { deed: :warmth, timing: :daily, deadline: 5 })
  answer(edit reign, Terms { deed: :warmth, timing: :on_day, deadline: 5 })
  reign.set_levers(:middle, Levers { is_open: true })
  reign.set_levers(:west, Levers { is_lit: true })
  pass_day(edit reign)

  answer(edit reign, Terms { deed: :rain, timing: :on_day, deadline: 7 })
  reign.beg_release(4)
  pass_day(edit reign)
  reign
}
