import system { FakeDisk }
import ./shared_page { Refusal }

with Fs, Disk, FileInfo, FileControl = FakeDisk.new()

fn first_slot(number: u32) -> Address { Address { page: PageNumber(number), slot: 0 } }

// Claims a page's first record and sends an entry for it.
fn Server.send_text(edit self, client: Str, number: u32, text: Str) -> Entry {
  address = first_slot(number)
  base = @claim_record(client, address)
  change = Edit { address, record: Record { version: base.version + 1, value: copy text.bytes } }
  @grant(client, address.page, shared_page.growth(base, change.record))
  @receive(client, [change])
  Entry { client, change }
}

fn Server.saved(self, number: u32) -> Record { @files.read_page(PageNumber(number)).get(0) }

test "a page's file changes when a copy with a committed record comes back" {
  var server = Server.start("db").0
  sent = server.send_text("ann", 0, "one")
  server.commit("ann")
  expect server.saved(0) == Record {}

  image = server.fetch(PageNumber(0))
  expect server.merge(PageNumber(1), image) fails DamagedCopy {}
  expect server.merge(PageNumber(0), image) == [(0, Verdict.merged)]
  expect server.saved(0) == sent.change.record and server.active.is_empty()
}

test "if one entry is refused, none is taken" {
  var server = Server.start("db").0
  _ = server.claim_record("ann", first_slot(0))
  edits =
    [0, 1].map(number => Edit { address: first_slot(u32(number)), record: Record { version: 1 } })
  expect server.receive("ann", edits) fails Refusal.not_claimed

  server.commit("ann")
  expect server.active.is_empty() and server.restart().rebuilt.is_empty()
}

test "a killed client's commits are rebuilt, and its other entries abandoned" {
  var server = Server.start("db").0
  kept = server.send_text("ann", 0, "kept")
  server.commit("ann")
  lost = server.send_text("ann", 0, "lost")

  expect server.recover_client("ann")
    == Recovery { rebuilt: [RebuiltPage { number: PageNumber(0), slots: [0] }], abandoned: [lost] }
  expect server.saved(0) == kept.change.record and server.active.is_empty()
  expect server.restart() == Recovery { rebuilt: [], abandoned: [] } and server.abandoned == [lost]
}

test "a checkpoint carries over unmerged commits, open entries and abandoned ones" {
  var server = Server.start("db").0
  earlier = server.send_text("dan", 3, "abandoned earlier")
  _ = server.recover_client("dan")
  unmerged = server.send_text("ann", 0, "unmerged")
  server.commit("ann")
  late = server.send_text("bob", 1, "committed later")
  open = server.send_text("cat", 2, "never committed")

  server.checkpoint()
  server.commit("bob")
  expect server.restart().abandoned == [open] and server.abandoned == [earlier, open]
  expect server.saved(0) == unmerged.change.record and server.saved(1) == late.change.record
}

test "checkpoints keep the log short" {
  var server = Server.start("db").0
  for _ in 0..400 {
    _ = server.send_text("ann", 0, "x".repeat(3000))
    server.commit("ann")
  }

  expect server.log.size() < 1 << 18
  _ = server.restart()
  expect server.saved(0).version == 400
}
