import ../testing/samples { pledge, rainy }
import ./ledger { Ledger }
import ./promise { Pledge }

fn ledger_of(pledges: [Pledge]) -> Ledger {
  var ledger = Ledger()
  for one in pledges { ledger.make(one) }
  ledger
}

fn clashing_days(ledger: Ledger) -> List<Int> {
  var days = List<Int>()
  for day in ledger.days_played + 1..=24 {
    if not clashes_on(ledger.promises, day).is_empty() { days.push(day) }
  }

  days
}

test "rain and a dry wedding clash only in one bay on one day" {
  ledger = ledger_of([
    pledge(:hob, :rain, :on_day, 3),
    pledge(:odile, :dry, :on_day, 3),
    pledge(:morel, :dry, :on_day, 4),
    pledge(:wren, :dry, :on_day, 3),
  ])
  expect clashing_days(ledger) == [3]
  expect clashes_on(ledger.promises, 3)
    == [Clash { day: 3, bay: :middle, setting: :open, first: 1, second: 4, is_certain: true }]
}

test "a daily promise can clash on any of its days, and one due by a day only on the last" {
  expect clashing_days(ledger_of([
    pledge(:hob, :warmth, :daily, 3), pledge(:wren, :sunshine, :daily, 2),
  ])) == [1, 2]
  expect clashing_days(ledger_of([
    pledge(:hob, :warmth, :daily, 5), pledge(:wren, :sunshine, :by_day, 4),
  ])) == [4]
}

test "rain needs the furnace in winter alone" {
  expect clashing_days(ledger_of([
    pledge(:hob, :rain, :daily, 20), pledge(:wren, :cold_furnace, :daily, 24),
  ])) == [19, 20]
}

test "a promise that has ended clashes with nothing" {
  var ledger = ledger_of([pledge(:hob, :rain, :by_day, 3), pledge(:wren, :dry, :on_day, 3)])
  if each(true, false) { ledger.release(2) } else { ledger.settle(rainy(1)) }
  expect clashing_days(ledger).is_empty()
}

test "a clash with a waiting promise becomes certain when that's set off" {
  var ledger = ledger_of([
    pledge(:hob, :rain, :on_day, 2),
    pledge(:wren, :dry, :on_day, 2, condition: :weather(:rain, :cushion)),
  ])
  expect clashes_on(ledger.promises, 2).map(clash => clash.is_certain) == [false]
  ledger.settle(rainy(1))
  expect clashes_on(ledger.promises, 2).map(clash => clash.is_certain) == [true]
}
