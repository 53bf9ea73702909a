import ../testing/moves { pass_day }
import ./hall { by_bay }
import ./reign { MoveError, Reign, staged }

const open = Levers { is_open: true }
const lit = Levers { is_lit: true }
const open_and_lit = Levers { is_open: true, is_lit: true }

fn left_cold(reign: Reign) -> List<Bay> { Bay.all.filter(bay => reign.is_left_cold(bay)) }

test "a morning starts as it was pencilled, and the next is shut and cold again" {
  var reign = Reign(1)
  reign.pencil(2, :west, open)
  reign.play_day([])
  reign.pencil(2, :east, lit)
  reign.pass_night()
  expect reign.levers == ByBay { west: open, middle: Levers {}, east: lit } and reign.coal == 6
  pass_day(edit reign)
  expect reign.levers == by_bay(_ => Levers {}) and reign.coal == 5
}

test "only the almanac's later days can be pencilled, and only while the reign lasts" {
  var reign = Reign(1)
  expect reign.pencil(1, :west, open) fails MoveError.out_of_turn
  expect reign.pencil(13, :west, open) fails MoveError.too_far_off
  reign.pencil(12, :west, open)
  reign.abdicate()
  expect reign.pencil(2, :west, open) fails MoveError.out_of_turn
  expect reign.rub_out_plan() fails MoveError.out_of_turn
}

fn morning_with(coal: Int, furnaces: [Bay]) -> Reign {
  var reign = staged(1, 0, coal, [])
  for bay in furnaces { reign.pencil(2, bay, open_and_lit) }
  pass_day(edit reign)
  reign
}

test "furnaces are lit from West to East while the coal lasts, and the vents stay as pencilled" {
  coal = each(0..4)
  reign = morning_with(coal, Bay.all)
  expect reign.levers == by_bay(bay => if Int(bay) < coal { open_and_lit } else { open })
  expect left_cold(reign) == Bay.all[coal..]
}

test "a furnace is left cold until it's lit by hand, and one that's put out by hand isn't" {
  var reign = morning_with(1, [:middle, :east])
  reign.rub_out_plan()
  reign.set_levers(:middle, open)
  expect left_cold(reign) == [:east]
  reign.set_levers(:east, lit)
  expect left_cold(reign).is_empty()
  reign.play_day([])
  expect left_cold(reign).is_empty()
}
