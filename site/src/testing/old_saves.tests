// Saves that earlier versions of the game wrote. They must always open, so don't edit them.

// The game wrote this before it had plans.
pub const planless_save: Text = [
  `{"seed":1,"day":4,"phase":"morning","ledger":{"promises":[{"number":1,"made_on":1,`,
  `"pledge":{"holder":"hob","terms":{"deed":"open_vent","timing":"by_day","deadline":3},`,
  `"words":"I will have the Middle vent open by the 3rd of Spring.","worth":3,`,
  `"is_hedged":false},"status":{"ended":["kept",2]}},{"number":2,"made_on":1,`,
  `"pledge":{"holder":"wren","terms":{"deed":"dry","timing":"daily","deadline":4,`,
  `"condition":{"broken":1}},`,
  `"words":"If I break my word to Hob Saltcellar (No. 1) before the 4th of Spring, I will keep Underboard dry from the next morning through that day.",`,
  `"worth":3,"is_hedged":true},"status":{"ended":["never_triggered",2]}},{"number":3,`,
  `"made_on":2,"pledge":{"holder":"gammer","terms":{"deed":"warmth","timing":"daily",`,
  `"deadline":5},"words":"I will make Threshold warm every day through the 5th of Spring.",`,
  `"worth":11,"is_hedged":false},"status":{"ended":["broken",3]}},{"number":4,"made_on":2,`,
  `"pledge":{"holder":"tansy","terms":{"deed":"warmth","timing":"on_day","deadline":5},`,
  `"words":"I will make Footstool warm on the 5th of Spring.","worth":6,"is_hedged":false},`,
  `"status":{"ended":["released",3]}},{"number":5,"made_on":3,"pledge":{"holder":"bram",`,
  `"terms":{"deed":"rain","timing":"on_day","deadline":7},`,
  `"words":"I will bring rain to Threshold on the 1st of Summer.","worth":6,"is_hedged":false},`,
  `"status":"active"}],"days_played":3},"audience":[{"id":5,"person":"damask",`,
  `"ask":{"deed":"sunshine","timing":"on_day","deadline":8,"condition":{"kept":5}},`,
  `"speech":"I have bought a parasol, and I should like a reason to be seen with it. You’ve given Threshold your word. If they get theirs, we must have ours."},`,
  `{"id":6,"person":"odile","ask":{"deed":"sunshine","timing":"by_day","deadline":7},`,
  `"speech":"Four hundred sheets on the handrail, Steward, and not one has been dry since the old king died."}],`,
  `"clouds":{"west":3,"middle":4,"east":0},"levers":{"west":{"is_open":true,"is_lit":false},`,
  `"middle":{"is_open":false,"is_lit":false},"east":{"is_open":false,"is_lit":true}},"coal":5,`,
  `"loyalties":{"levels":[29,22,38,29,32,34]},"refusals":0,"diary":[{"played":{"day":1,`,
  `"clouds":{"west":3,"middle":1,"east":1},"levers":{"west":{"is_open":false,"is_lit":false},`,
  `"middle":{"is_open":false,"is_lit":false},"east":{"is_open":false,"is_lit":false}}},`,
  `"before":{"levels":[35,35,38,38,35,35]},"after":{"levels":[35,35,38,38,35,35]},"unheard":0,`,
  `"tithe":0},{"played":{"day":2,"clouds":{"west":4,"middle":2,"east":2},`,
  `"levers":{"west":{"is_open":false,"is_lit":true},"middle":{"is_open":true,"is_lit":false},`,
  `"east":{"is_open":false,"is_lit":false}}},"before":{"levels":[35,46,38,38,41,35]},`,
  `"after":{"levels":[35,46,39,30,41,35]},"unheard":0,"tithe":0},{"played":{"day":3,`,
  `"clouds":{"west":6,"middle":1,"east":3},"levers":{"west":{"is_open":false,"is_lit":false},`,
  `"middle":{"is_open":false,"is_lit":false},"east":{"is_open":false,"is_lit":false}}},`,
  `"before":{"levels":[35,52,39,30,33,35]},"after":{"levels":[29,22,38,29,32,34]},"unheard":0,`,
  `"tithe":0}]}`,
].join("")

const blank_day: Text = [
  `{"west":{"is_open":false,"is_lit":false},"middle":{"is_open":false,"is_lit":false},`,
  `"east":{"is_open":false,"is_lit":false}},`,
].join("")

// The game wrote this before it had grace.
pub const graceless_save: Text = [
  `{"seed":1,"day":2,"phase":"morning","ledger":{"promises":[{"number":1,"made_on":1,`,
  `"pledge":{"holder":"hob","terms":{"deed":"rain","timing":"by_day","deadline":3},`,
  `"words":"I will bring rain to Trencher by the 3rd of Spring.","worth":6,"is_hedged":false},`,
  `"status":"active"}],"days_played":1},"audience":[{"id":2,"person":"gammer",`,
  `"ask":{"deed":"warmth","timing":"by_day","deadline":6,"condition":{"broken":1}},`,
  `"speech":"I’ve outlived eleven stewards by the crack of that door, and my knees remember each one. I’ve a wager that you’ll fail Hob Saltcellar. If you do, make it up to me."},`,
  `{"id":3,"person":"tansy","ask":{"deed":"warmth","timing":"on_day","deadline":5},`,
  `"speech":"The bees won’t get up. I’ve tried singing. I’ve tried being disappointed in them."}],`,
  `"clouds":{"west":4,"middle":2,"east":2},"levers":`,
  blank_day.repeat(1),
  `"coal":6,"loyalties":{"levels":[35,35,41,32,35,35]},"refusals":1,"plan":{"days":[`,
  blank_day.repeat(3),
  `{"west":{"is_open":false,"is_lit":false},"middle":{"is_open":true,"is_lit":false},`,
  `"east":{"is_open":false,"is_lit":false}},`,
  blank_day.repeat(2),
  `{"west":{"is_open":false,"is_lit":false},"middle":{"is_open":false,"is_lit":false},`,
  `"east":{"is_open":false,"is_lit":true}},`,
  blank_day.repeat(16),
  `{"west":{"is_open":false,"is_lit":false},"middle":{"is_open":false,"is_lit":false},`,
  `"east":{"is_open":false,"is_lit":false}}]},"diary":[{"played":{"day":1,"clouds":{"west":3,`,
  `"middle":1,"east":1},"levers":{"west":{"is_open":false,"is_lit":false},`,
  `"middle":{"is_open":false,"is_lit":false},"east":{"is_open":false,"is_lit":false}}},`,
  `"before":{"levels":[35,35,41,35,35,35]},"after":{"levels":[35,35,41,32,35,35]},"unheard":1,`,
  `"tithe":0}]}`,
].join("")
