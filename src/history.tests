fn at(slot: Slot) -> Address { Address { page: PageNumber(0), slot } }

fn record(text: Str) -> Record { Record { version: 1, value: copy text.bytes } }

fn entry(client: Str, slot: Slot, text: Str) -> Entry {
  Entry { client, change: Edit { address: at(slot), record: record(text) } }
}

fn transaction(number: TransactionNumber, entries: [Entry]) -> Transaction {
  Transaction { number, client: entries[0].client, edits: entries.map(sent => sent.change) }
}

fn replay(events: [Event]) -> History {
  var history = History.new()
  for event in events { history.apply(event) }
  history
}

test "a commit covers only its own client's last entries" {
  history = replay([
    :sent(entry("bob", 2, "bob's")),
    :sent(entry("ann", 0, "draft")),
    :sent(entry("ann", 0, "final")),
    :committed("ann"),
    :sent(entry("ann", 1, "later")),
  ])
  expect history.committed == Map.of_pairs([(at(0), record("final"))])
  expect history.unfinished()
    == [transaction(1, [entry("ann", 1, "later")]), transaction(2, [entry("bob", 2, "bob's")])]
}

test "a client's next commit doesn't revive what it released" {
  history = replay([
    :sent(entry("ann", 0, "lost")),
    :released("ann"),
    :abandoned(entry("ann", 0, "lost")),
    :sent(entry("ann", 1, "kept")),
    :committed("ann"),
  ])
  expect history.committed == Map.of_pairs([(at(1), record("kept"))])
  expect history.abandoned.in_order() == [transaction(1, [entry("ann", 0, "lost")])]
  expect history.unfinished().is_empty()
}

test "a client's open entries are one transaction, which is numbered after those that are listed" {
  (first, second) = (entry("ann", 0, "first"), entry("ann", 1, "second"))
  history =
    replay([:sent(second), :listed(transaction(1, [entry("bob", 2, "lost")])), :sent(first)])
  expect history.unfinished() == [transaction(2, [first, second])]
}

test "a batch reads back" (batch: Batch) {
  expect bytes.try_decode<Batch>(bytes.encode(batch)) == batch
}
