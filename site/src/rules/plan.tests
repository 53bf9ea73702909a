import json
import ../testing/moves { pass_day }
import ./hall { by_bay }
import ./reign { Refusal, Reign, staged }

const open = Levers { is_open: true }
const lit = Levers { is_lit: true }
const open_and_lit = Levers { is_open: true, is_lit: true }

fn left_cold(reign: Reign) -> List<Bay> { Bay.all.filter(bay => reign.is_left_cold(bay)) }

test "a morning starts as it was pencilled, and the next is shut and cold again" {
  var reign = Reign(1)
  reign.pencil(2, :west, open)
  reign.play_day([])
  reign.pencil(2, :east, lit)
  reign.pass_night()
  expect reign.levers == ByBay { west: open, middle: Levers {}, east: lit } and reign.coal == 6
  pass_day(edit reign)
  expect reign.levers == by_bay(_ => Levers {}) and reign.coal == 5
}

test "only the almanac's later days can be pencilled, and only while the reign lasts" {
  var reign = Reign(1)
  expect reign.pencil(1, :west, open) fails Refusal.out_of_turn
  expect reign.pencil(13, :west, open) fails Refusal.too_far_off
  reign.pencil(12, :west, open)
  reign.abdicate()
  expect reign.pencil(2, :west, open) fails Refusal.out_of_turn
  expect reign.rub_out_plan() fails Refusal.out_of_turn
}

fn morning_with(coal: Int, furnaces: [Bay]) -> Reign {
  var reign = staged(1, 0, coal, [])
  for bay in furnaces { reign.pencil(2, bay, open_and_lit) }
  pass_day(edit reign)
  reign
}

test "furnaces are lit from West to East while the coal lasts, and the vents stay as pencilled" {
  coal = each(0..4)
  reign = morning_with(coal, Bay.all)
  expect reign.levers == by_bay(bay => if Int(bay) < coal { open_and_lit } else { open })
  expect left_cold(reign) == Bay.all[coal..]
}

test "a furnace is left cold until it's lit by hand, and one that's put out by hand isn't" {
  var reign = morning_with(1, [:middle, :east])
  reign.rub_out_plan()
  reign.set_levers(:middle, open)
  expect left_cold(reign) == [:east]
  reign.set_levers(:east, lit)
  expect left_cold(reign).is_empty()
  reign.play_day([])
  expect left_cold(reign).is_empty()
}

// The game wrote this before it had plans.
pub const planless_save: Text = [
  `{"seed":1,"day":4,"phase":"morning","ledger":{"promises":[{"number":1,"made_on":1,`,
  `"pledge":{"holder":"hob","terms":{"deed":"open_vent","timing":"by_day","deadline":3},`,
  `"words":"I will have the Middle vent open by the 3rd of Spring.","worth":3,`,
  `"is_hedged":false},"status":{"ended":["kept",2]}},{"number":2,"made_on":1,`,
  `"pledge":{"holder":"wren","terms":{"deed":"dry","timing":"daily","deadline":4,`,
  `"condition":{"broken":1}},`,
  `"words":"If I break my word to Hob Saltcellar (No. 1) before the 4th of Spring, I will keep Underboard dry from the next morning through that day.",`,
  `"worth":3,"is_hedged":true},"status":{"ended":["never_triggered",2]}},{"number":3,`,
  `"made_on":2,"pledge":{"holder":"gammer","terms":{"deed":"warmth","timing":"daily",`,
  `"deadline":5},"words":"I will make Threshold warm every day through the 5th of Spring.",`,
  `"worth":11,"is_hedged":false},"status":{"ended":["broken",3]}},{"number":4,"made_on":2,`,
  `"pledge":{"holder":"tansy","terms":{"deed":"warmth","timing":"on_day","deadline":5},`,
  `"words":"I will make Footstool warm on the 5th of Spring.","worth":6,"is_hedged":false},`,
  `"status":{"ended":["released",3]}},{"number":5,"made_on":3,"pledge":{"holder":"bram",`,
  `"terms":{"deed":"rain","timing":"on_day","deadline":7},`,
  `"words":"I will bring rain to Threshold on the 1st of Summer.","worth":6,"is_hedged":false},`,
  `"status":"active"}],"days_played":3},"audience":[{"id":5,"person":"damask",`,
  `"ask":{"deed":"sunshine","timing":"on_day","deadline":8,"condition":{"kept":5}},`,
  `"speech":"I have bought a parasol, and I should like a reason to be seen with it. You’ve given Threshold your word. If they get theirs, we must have ours."},`,
  `{"id":6,"person":"odile","ask":{"deed":"sunshine","timing":"by_day","deadline":7},`,
  `"speech":"Four hundred sheets on the handrail, Steward, and not one has been dry since the old king died."}],`,
  `"clouds":{"west":3,"middle":4,"east":0},"levers":{"west":{"is_open":true,"is_lit":false},`,
  `"middle":{"is_open":false,"is_lit":false},"east":{"is_open":false,"is_lit":true}},"coal":5,`,
  `"loyalties":{"levels":[29,22,38,29,32,34]},"refusals":0,"diary":[{"played":{"day":1,`,
  `"clouds":{"west":3,"middle":1,"east":1},"levers":{"west":{"is_open":false,"is_lit":false},`,
  `"middle":{"is_open":false,"is_lit":false},"east":{"is_open":false,"is_lit":false}}},`,
  `"before":{"levels":[35,35,38,38,35,35]},"after":{"levels":[35,35,38,38,35,35]},"unheard":0,`,
  `"tithe":0},{"played":{"day":2,"clouds":{"west":4,"middle":2,"east":2},`,
  `"levers":{"west":{"is_open":false,"is_lit":true},"middle":{"is_open":true,"is_lit":false},`,
  `"east":{"is_open":false,"is_lit":false}}},"before":{"levels":[35,46,38,38,41,35]},`,
  `"after":{"levels":[35,46,39,30,41,35]},"unheard":0,"tithe":0},{"played":{"day":3,`,
  `"clouds":{"west":6,"middle":1,"east":3},"levers":{"west":{"is_open":false,"is_lit":false},`,
  `"middle":{"is_open":false,"is_lit":false},"east":{"is_open":false,"is_lit":false}}},`,
  `"before":{"levels":[35,52,39,30,33,35]},"after":{"levels":[29,22,38,29,32,34]},"unheard":0,`,
  `"tithe":0}]}`,
].join("")

test "a save from before there were plans loses nothing, and has nothing pencilled" {
  reign = json.decode<Reign>(planless_save)
  expect reign.plan.days.all(levers => levers == by_bay(_ => Levers {}))
  (start, some(diary)) = planless_save.cut_text(`"diary"`) else panic("the save has no diary")
  rewritten = json.encode(reign).replace(`,"has_grace":false`, "")
  expect rewritten.starts_with(start) and rewritten.ends_with(diary)
}
