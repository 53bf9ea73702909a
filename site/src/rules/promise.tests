import ../testing/samples { pledge, rainy, sunny }
import ./terms { Timing }

fn rain_promise(timing: Timing, condition: Condition? = none) -> Promise {
  status: Status = if condition is none { :active } else { :waiting }
  Promise {
    number: 1,
    made_on: 1,
    pledge: pledge(:hob, :rain, timing, 3, condition: condition),
    status,
  }
}

fn status_after(start: Promise, days: [Played]) -> Status {
  var promise = start
  for played in days { promise = promise.after(played, []) }
  promise.status
}

test "a deed that's promised on a day counts only on that day" {
  promise = rain_promise(:on_day)
  expect status_after(promise, [rainy(1), sunny(2)]) == :active
  expect status_after(promise, [rainy(1), rainy(2), sunny(3)]) == :ended(:broken, 3)
  expect status_after(promise, [sunny(1), sunny(2), rainy(3)]) == :ended(:kept, 3)
}

test "a deed that's promised by a day is kept the first time that it's done" {
  promise = rain_promise(:by_day)
  expect status_after(promise, [sunny(1), rainy(2), sunny(3)]) == :ended(:kept, 2)
  expect status_after(promise, [sunny(1), sunny(2), sunny(3), rainy(4)]) == :ended(:broken, 3)
}

test "a deed that's promised for every day is broken by one lapse" {
  promise = rain_promise(:daily)
  expect status_after(promise, [rainy(1), rainy(2)]) == :active
  expect status_after(promise, [rainy(1), sunny(2), rainy(3)]) == :ended(:broken, 2)
  expect status_after(promise, [rainy(1), rainy(2), rainy(3)]) == :ended(:kept, 3)
}

test "a condition has to come true before the deadline, and binds from the next day" {
  promise = rain_promise(:daily, condition: :weather(:sunshine, :cushion))
  expect status_after(promise, [rainy(1)]) == :waiting
  expect status_after(promise, [rainy(1), sunny(2)]) == :active
  expect status_after(promise, [rainy(1), sunny(2), rainy(3)]) == :ended(:kept, 3)
  expect status_after(promise, [rainy(1), rainy(2), sunny(3)]) == :ended(:never_triggered, 2)
}

test "a condition watches the village that it names, and a deed the holder's" {
  var played = sunny(1)
  played.clouds.east = 6
  played.levers.west.is_open = true
  played.clouds.west = 3
  expect status_after(rain_promise(:by_day, condition: :weather(:thunder, :cushion)), [played])
    == :active
  expect status_after(rain_promise(:by_day, condition: :weather(:thunder, :trencher)), [played])
    == :waiting
  expect status_after(rain_promise(:by_day), [played]) == :active
}
