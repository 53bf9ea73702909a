import ../testing/samples { pledge, rainy, sunny }
import ./terms { Terms }

// Returns this ledger with each graced promise rewritten, as if it had named its new day at first.
//
// It's for reign.tests, and stays here since only ledger.stet and this file may write the list.
pub fn without_grace(ledger: Ledger) -> Ledger {
  promises = ledger.promises.map(promise => {
    if not promise.has_grace { return promise }
    terms = Terms { ..promise.pledge.terms, deadline: promise.pledge.terms.deadline + 1 }
    Promise { ..promise, pledge: Pledge { ..promise.pledge, terms }, has_grace: false }
  })

  Ledger { ..ledger, promises }
}

fn statuses(ledger: Ledger) -> List<Status> { ledger.promises.map(promise => promise.status) }

// Rain tomorrow, warmth if that's kept, sunshine if the warmth is, and a breeze if the rain isn't.
fn chain() -> Ledger {
  var ledger = Ledger()
  ledger.make(pledge(:hob, :rain, :on_day, 2))
  ledger.make(pledge(:wren, :warmth, :on_day, 4, condition: :kept(1)))
  ledger.make(pledge(:pip, :sunshine, :on_day, 8, condition: :kept(2)))
  ledger.make(pledge(:marl, :breeze, :on_day, 5, condition: :broken(1)))
  ledger
}

test "keeping a promise sets off the next link, and drops the one that needed it broken" {
  var ledger = chain()
  ledger.settle(sunny(1))
  expect statuses(ledger) == [:active, :waiting, :waiting, :waiting]
  ledger.settle(rainy(2))
  expect statuses(ledger) == [:ended(:kept, 2), :active, :waiting, :ended(:never_triggered, 2)]
  expect ledger.promises[1].triggered_on == 2
}

test "breaking a promise drops the whole chain that hung on it, that same evening" {
  var ledger = chain()
  ledger.settle(sunny(1))
  ledger.settle(sunny(2))
  dropped = Status.ended(:never_triggered, 2)
  expect statuses(ledger) == [:ended(:broken, 2), dropped, dropped, :active]
}

test "a released promise is neither kept nor broken, and can't be released again" {
  var ledger = chain()
  ledger.release(1)
  expect ledger.release(1) fails LedgerError.not_open
  expect ledger.release(each(0, 5, -1)) fails LedgerError.not_open
  ledger.settle(rainy(1))
  dropped = Status.ended(:never_triggered, 1)
  expect statuses(ledger) == [:ended(:released, 1), dropped, dropped, dropped]
}

test "a deadline has to leave time for the condition" {
  var ledger = chain()
  ledger.settle(sunny(1))
  expect ledger.make(pledge(:pip, :dry, :on_day, 1)) fails LedgerError.too_soon
  expect ledger.make(
    pledge(:pip, :dry, :on_day, 2, condition: :weather(:rain, :cushion))
  ) fails LedgerError.too_soon
  expect ledger.make(pledge(:pip, :dry, :on_day, 4, condition: :kept(2))) fails LedgerError.too_soon
  expect ledger.make(pledge(:pip, :dry, :on_day, 9, condition: :kept(5))) fails LedgerError.not_open
  ledger.make(pledge(:pip, :dry, :on_day, 2))
  ledger.make(pledge(:pip, :dry, :on_day, 5, condition: :kept(2)))
  expect ledger.promises.size == 6
}

test "leaving office breaks what's active, and drops what's waiting" {
  var ledger = chain()
  ledger.settle(sunny(1))
  ledger.settle(rainy(2))
  ledger.leave_office(3)
  expect statuses(ledger)[..3]
    == [Status.ended(:kept, 2), :ended(:broken, 3), :ended(:never_triggered, 3)]
}
