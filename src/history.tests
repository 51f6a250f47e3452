import ./tests/helpers/samples { at, entry, record, transaction }

fn replay(events: [Event]) -> History {
  var history = History.new()
  for event in events { history.apply(event) }
  history
}

test "a commit covers only its own client's last entries" {
  history = replay([
    :sent(entry("bob", 0, 2, record(1, "bob's"))),
    :sent(entry("ann", 0, 0, record(1, "draft"))),
    :sent(entry("ann", 0, 0, record(1, "final"))),
    :committed("ann"),
    :sent(entry("ann", 0, 1, record(1, "later"))),
  ])
  expect history.committed == Map.of_pairs([(at(0, 0), record(1, "final"))])
  expect history.unfinished() == [
    transaction(1, [entry("ann", 0, 1, record(1, "later"))]),
    transaction(2, [entry("bob", 0, 2, record(1, "bob's"))]),
  ]
}

test "a client's next commit doesn't revive what it aborted" {
  history = replay([
    :sent(entry("ann", 0, 0, record(1, "lost"))),
    :aborted("ann"),
    :abandoned(entry("ann", 0, 0, record(1, "lost"))),
    :sent(entry("ann", 0, 1, record(1, "kept"))),
    :committed("ann"),
  ])
  expect history.committed == Map.of_pairs([(at(0, 1), record(1, "kept"))])
  expect history.abandoned.in_order() == [transaction(1, [entry("ann", 0, 0, record(1, "lost"))])]
  expect history.unfinished().is_empty()
}

test "a client's drafts are one transaction, which is numbered after those that are listed" {
  (first, second) =
    (entry("ann", 0, 0, record(1, "first")), entry("ann", 0, 1, record(1, "second")))
  history = replay([
    :sent(second),
    :listed(transaction(1, [entry("bob", 0, 2, record(1, "lost"))])),
    :sent(first),
  ])
  expect history.unfinished() == [transaction(2, [first, second])]
}

test "a batch reads back" (batch: Batch) {
  expect bytes.try_decode<Batch>(bytes.encode(batch)) == batch
}
