import ../testing/stewards { govern }

test "every promise has a thread, and no two of them overlap" {
  promises = govern(each(0..4), :glib).ledger.promises
  threads = weave(promises).threads
  expect threads.size == promises.size
  for i, thread in threads {
    expect threads[..i].all(
      other => other.lane != thread.lane or other.ended_on < thread.promise.made_on
    )
  }
}
