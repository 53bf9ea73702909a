import ../testing/moves { answer, pass_day }
import ../testing/stewards { govern }
import ./hall { Bay, Levers, Village }
import ./reign { staged }
import ./terms { Condition, Omen, Timing }

test "the clerk suggests no way out when the other promise takes up every day" {
  var reign = Reign(1)
  (hob, wren) = (copy reign.audience[0], copy reign.audience[1])
  reign.seal(hob, hob.ask)
  expect cautions(reign, wren, Terms { ..wren.ask, timing: :daily }) == [
    "On the 3rd of Spring, No. 1 (Hob Saltcellar) needs the Middle vent open, and this needs it shut.",
  ]
}

test "the clerk knows which bay a wind will leave without cloud" {
  // On the 7th night of this reign the wind blows eastward, away from Bram's bay.
  reign = govern(1, :idle, until_day: 3)
  bram = reign.audience[0]
  expect bram.ask == Terms { deed: :rain, timing: :on_day, deadline: 7 }
  expect cautions(reign, bram, bram.ask).is_empty()
  expect cautions(reign, bram, Terms { ..bram.ask, deadline: 8 })
    == ["The wind will have swept this bay clear of cloud on the 2nd of Summer."]
}

const dead_condition = "That condition can’t come true in time, so this would never be triggered."

test "the clerk knows that frost doesn't come in spring, nor thunder from a thin cloud" {
  reign = Reign(1)
  hob = reign.audience[0]
  condition = Condition.weather(each(Omen.frost, :thunder), :cushion)
  expect cautions(reign, hob, Terms { ..hob.ask, condition }) == [dead_condition]
}

test "the clerk follows a chain of conditions back to its start" {
  var reign = Reign(1)
  (hob, wren) = (copy reign.audience[0], copy reign.audience[1])
  reign.seal(hob, Terms { deed: :rain, timing: :on_day, deadline: 4 })
  reign.seal(wren, Terms { deed: :dry, timing: :daily, deadline: 6, condition: :kept(1) })
  pass_day(edit reign)

  // No. 2 can't bind before the 5th, so it can't be broken before then.
  gammer = reign.audience[0]
  terms = Terms { ..gammer.ask, condition: :broken(2) }
  expect cautions(reign, gammer, Terms { ..terms, deadline: 5 }) == [dead_condition]
  expect cautions(reign, gammer, Terms { ..terms, deadline: 6 }).is_empty()
}

test "the clerk counts on the wind to bring a storm, in the bay that it blows toward" {
  // With no coal, only the third night's westward wind can fill a cloud by the 4th.
  var reign = Reign(1)
  for _ in 0..2 {
    for bay in Bay.all {
      reign.set_levers(bay, Levers { is_open: true, is_lit: true })
    }

    pass_day(edit reign)
  }

  bram = reign.audience[0]
  notes = [Village.banister, :trencher, :cushion].map(village => {
    cautions(reign, bram, Terms { ..bram.ask, deadline: 5, condition: :weather(:thunder, village) })
  })

  expect notes.map(found => found.has(dead_condition)) == [false, true, true]
}

// It's the 2nd of Spring, with 3 sacks left. Gammer and Tansy, in different bays, both want warmth.
fn short_of_coal() -> Reign {
  var reign = Reign(1)
  for bay in Bay.all { reign.set_levers(bay, Levers { is_lit: true }) }
  pass_day(edit reign)
  reign
}

test "the clerk counts the coal that promises need, in all the bays together" {
  var reign = short_of_coal()
  (gammer, tansy) = (copy reign.audience[0], copy reign.audience[1])
  two_days = Terms { deed: :warmth, timing: :daily, deadline: 3 }
  expect cautions(reign, gammer, two_days).is_empty()
  reign.seal(gammer, two_days)
  expect cautions(reign, tansy, tansy.ask).is_empty()
  expect cautions(reign, tansy, Terms { ..two_days, deadline: 5 })
    == ["Your promises would need at least 6 sacks of coal this season, and you have 3."]
}

test "the clerk knows when a cloud can't be brewed in time" {
  rain = Terms { deed: :rain, timing: each(Timing.on_day, :by_day), deadline: 9 }
  reign = staged(8, 0, 6, [rain])
  expect cautions(reign, reign.audience[0], rain)
    == ["That can’t be done in time, with the cloud and the coal as they are."]
  expect cautions(reign, reign.audience[0], Terms { ..rain, deadline: 10 }).is_empty()
}

test "the clerk doesn't suggest doing sooner what can't be done sooner" {
  var reign = Reign(1)
  (hob, wren) = (copy reign.audience[0], copy reign.audience[1])
  reign.seal(hob, Terms { ..hob.ask, deadline: 2 })
  expect cautions(reign, wren, Terms { ..wren.ask, deadline: 2 }) == [
    "On the 2nd of Spring, No. 1 (Hob Saltcellar) needs the Middle vent open, and this needs it shut.",
  ]
}

test "a promise doesn't clash with the one whose ending sets it off" {
  var reign = Reign(1)
  (hob, wren) = (copy reign.audience[0], copy reign.audience[1])
  reign.seal(hob, hob.ask)
  expect cautions(reign, wren, Terms { ..wren.ask, condition: :kept(1) }).is_empty()
}

test "snow that waits for a frost isn't out of season, though it's promised in autumn" {
  snow = Terms { deed: :snow, timing: :daily, deadline: 20, condition: :weather(:frost, :cushion) }
  reign = staged(17, 3, 6, [snow])
  expect cautions(reign, reign.audience[0], snow).is_empty()
}

test "daily snow is out of season just when its condition has to set it off in autumn" {
  (first_due, condition, is_ruled_out) = each(
    (17, Condition.kept(1), true),
    (17, Condition.broken(1), true),
    (18, Condition.kept(1), false),
    (22, Condition.kept(1), false),
    (17, Condition.weather(:rain, :cushion), false),
  )
  first = Terms { deed: :open_vent, timing: :by_day, deadline: first_due }
  snow = Terms { deed: :snow, timing: :daily, deadline: 19, condition }
  var reign = staged(16, 2, 6, [first, snow])
  answer(edit reign, first)
  expect cautions(reign, reign.audience[0], snow).has("Snow is out of season then.") == is_ruled_out
}

test "daily snow is still out of season if the rain that it waits for can't come late" {
  // Tonight's wind clears the East bay, so it can rain there on the 5th of Autumn but not the 6th.
  var reign = govern(1, :idle, until_day: 16)
  reign.set_levers(:east, Levers { is_lit: true })
  pass_day(edit reign)
  snow = Terms { deed: :snow, timing: :daily, deadline: 19, condition: :weather(:rain, :cushion) }
  expect cautions(reign, reign.audience[0], snow) == ["Snow is out of season then."]
}

test "a promise of a cold furnace can't be broken without the coal" {
  cold = Terms { deed: :cold_furnace, timing: :by_day, deadline: 19 }
  amends = Terms { deed: :open_vent, timing: :by_day, deadline: 20, condition: :broken(1) }
  coal = each(0, 1, 2)
  var reign = staged(17, 3, coal, [cold, amends])
  answer(edit reign, cold)
  expect cautions(reign, reign.audience[0], amends).has(dead_condition) == (coal < 2)
}

test "nothing can hang on a promise whose own condition went with a release" {
  var reign = govern(1, :glib, until_day: 3)
  bram = copy reign.audience[0]
  terms = Terms { ..bram.ask, condition: :kept(3) }
  expect cautions(reign, bram, terms).is_empty()
  reign.beg_release(1)
  expect cautions(reign, bram, terms) == [dead_condition]
}

test "the clerk doesn't mind a wind that blows before a promise could bind" {
  // The third night's wind clears Tansy's bay, and No. 3 can't be kept before the 4th.
  var reign = govern(1, :glib, until_day: 2)
  (gammer, tansy) = (copy reign.audience[0], copy reign.audience[1])
  reign.seal(gammer, gammer.ask)
  rain = Terms { deed: :rain, timing: :daily, deadline: 6, condition: :kept(3) }
  pledge = reign.draft(Petition { ..tansy, ask: rain }, rain) else panic("it's just what she asked")
  promise = Promise { number: 4, made_on: 2, pledge, status: :waiting }
  expect Foresight(reign, promise).earliest_start(promise) == 5
  expect sweeping_wind(reign, promise, 4) is not none and sweeping_wind(reign, promise, 5) is none
}
