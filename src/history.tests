fn at(slot: Slot) -> Address { Address { page: PageNumber(0), slot } }

fn record(text: Str) -> Record { Record { version: 1, value: copy text.bytes } }

fn entry(client: Str, slot: Slot, text: Str) -> Entry {
  Entry { client, change: Edit { address: at(slot), record: record(text) } }
}

fn replay(events: [Event]) -> History {
  var history = History.new()
  for event in events { history.apply(event) }
  history
}

test "a commit covers only its own client's last entries" {
  history = replay([
    :sent(entry("bob", 2, "bob's")),
    :sent(entry("ann", 0, "draft")),
    :sent(entry("ann", 0, "final")),
    :committed("ann"),
    :sent(entry("ann", 1, "later")),
  ])
  expect history.committed == Map.of_pairs([(at(0), record("final"))])
  expect history.unfinished() == [entry("ann", 1, "later"), entry("bob", 2, "bob's")]
}

test "a client's next commit doesn't revive what it released" {
  history = replay([
    :sent(entry("ann", 0, "lost")),
    :released("ann"),
    :abandoned(entry("ann", 0, "lost")),
    :sent(entry("ann", 1, "kept")),
    :committed("ann"),
  ])
  expect history.committed == Map.of_pairs([(at(1), record("kept"))])
  expect history.abandoned == [entry("ann", 0, "lost")] and history.unfinished().is_empty()
}

test "a batch reads back" (batch: Batch) {
  expect bytes.try_decode<Batch>(bytes.encode(batch)) == batch
}
