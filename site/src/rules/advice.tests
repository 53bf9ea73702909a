import ./stewards { govern }

test "the clerk suggests no way out when the other promise takes up every day" {
  var reign = Reign(1)
  (hob, wren) = (copy reign.audience[0], copy reign.audience[1])
  reign.seal(hob, hob.ask)
  expect cautions(reign, wren, Terms { ..wren.ask, timing: :daily })
    == ["On the 3rd of Spring, No. 1 needs the Middle vent open, and this needs it shut."]
}

test "the clerk knows which bay a wind will leave without cloud" {
  // On the 7th night of this reign the wind blows eastward, away from Bram's bay.
  reign = govern(1, :idle, until_day: 3)
  bram = reign.audience[0]
  expect bram.ask == Terms { deed: :rain, timing: :on_day, deadline: 7 }
  expect cautions(reign, bram, bram.ask).is_empty()
  expect cautions(reign, bram, Terms { ..bram.ask, deadline: 8 })
    == ["The wind will have swept this bay clear of cloud on the 2nd of Summer."]
}
