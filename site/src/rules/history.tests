import ../testing/moves { answer, pass_day }
import ../testing/stewards { govern }
import ./terms { Terms }

// Makes one promise to each of the first day's petitioners, plays that day and leaves.
fn epithet_after(to_hob: Terms, to_wren: Terms) -> Epithet {
  var reign = Reign(1)
  answer(edit reign, to_hob)
  answer(edit reign, to_wren)
  pass_day(edit reign, may_clash: true)
  reign.abdicate()
  epithet(reign)
}

test "a steward's name follows from how their word was kept" {
  rain = Terms { deed: :rain, timing: :by_day, deadline: 3 }
  dry = Terms { deed: :dry, timing: :on_day, deadline: 1 }
  hedged_rain = Terms { ..rain, condition: :weather(:frost, :cushion) }
  expect epithet_after(hedged_rain, dry) == :unbroken
  expect epithet_after(rain, dry) == :changeable
  expect epithet_after(hedged_rain, Terms { ..hedged_rain, deed: :dry }) == :slippery
  expect epithet(govern(1, :idle)) == :silent
  expect epithet(govern(1, :glib)) == :forsworn
}

test "a steadfast steward has kept five promises for each one broken" {
  reign = govern(each(0..5), :careful)
  (kept, broken) = (tally(reign, :kept), tally(reign, :broken))
  expect epithet(reign) == (if kept / broken >= 5 { Epithet.steadfast } else { :changeable })
}
