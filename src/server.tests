import io
import system { FakeDisk }
import ./shared_page
import ./tests/helpers/samples { at, record, transaction }

with Fs, Disk, FileInfo, FileControl = FakeDisk.new()

// Claims a page's first record and sends an entry for it.
pub fn send_text(edit server: Server, client: Str, number: u32, text: Str) -> Entry {
  address = at(number, 0)
  base = server.claim_record(client, address)
  change = Edit { address, record: record(base.version + 1, text) }
  server.grant(client, address.page, shared_page.growth(base, change.record))
  server.receive(client, [change])
  Entry { client, change }
}

fn Server.saved(self, number: u32) -> Record { @files.read_page(PageNumber(number)).get(0) }

test "a page's file changes when a copy with a committed record comes back" {
  var server = Server.start("db").0
  sent = send_text(edit server, "ann", 0, "one")
  _ = server.commit("ann")
  expect server.saved(0) == Record {}

  image = server.fetch(PageNumber(0))
  expect server.merge(PageNumber(1), image) fails DamagedCopy {}
  expect server.merge(PageNumber(0), image) == [(0, Verdict.merged)]
  expect server.saved(0) == sent.change.record and server.active.pages.is_empty()
}

test "if one entry is refused, none is taken" {
  var server = Server.start("db").0
  _ = server.claim_record("ann", at(0, 0))
  edits = [0, 1].map(number => Edit { address: at(u32(number), 0), record: Record { version: 1 } })
  expect server.receive("ann", edits) fails Refusal.not_claimed

  _ = server.commit("ann")
  expect server.active.pages.is_empty() and server.restart().rebuilt.is_empty()
}

test "a page leaves memory with its last claim, and the transaction goes on without it" {
  var server = Server.start("db").0
  sent = send_text(edit server, "ann", 0, "kept")
  _ = server.claim_record("ann", at(1, 0))
  server.release_record("ann", at(1, 0))
  expect server.active.pages.keys() == [PageNumber(0)]

  _ = server.commit("ann")
  _ = server.claim_record("bob", at(0, 0))
  server.release_record("bob", at(0, 0))
  expect server.recover_client("bob").rebuilt == [RebuiltPage { number: PageNumber(0), slots: [0] }]
  expect server.saved(0) == sent.change.record and server.active.pages.is_empty()
}

test "a killed client's commits are rebuilt, and its drafts abandoned" {
  var server = Server.start("db").0
  kept = send_text(edit server, "ann", 0, "kept")
  _ = server.commit("ann")
  lost = send_text(edit server, "ann", 0, "lost")

  expect server.recover_client("ann") == Recovery {
    rebuilt: [RebuiltPage { number: PageNumber(0), slots: [0] }],
    abandoned: [transaction(1, [lost])],
  }

  expect server.saved(0) == kept.change.record and server.active.pages.is_empty()
  expect server.restart() == Recovery { rebuilt: [], abandoned: [] }
  expect server.abandoned.in_order() == [transaction(1, [lost])]
}

test "a checkpoint carries over unmerged commits, drafts and abandoned ones" {
  var server = Server.start("db").0
  earlier = send_text(edit server, "dan", 3, "abandoned earlier")
  _ = server.recover_client("dan")
  unmerged = send_text(edit server, "ann", 0, "unmerged")
  _ = server.commit("ann")
  late = send_text(edit server, "bob", 1, "committed later")
  draft = send_text(edit server, "cat", 2, "never committed")

  server.checkpoint()
  _ = server.commit("bob")
  expect server.restart().abandoned == [transaction(2, [draft])]
  expect server.abandoned.in_order() == [transaction(1, [earlier]), transaction(2, [draft])]
  expect server.saved(0) == unmerged.change.record and server.saved(1) == late.change.record
}

test "checkpoints keep the log short" {
  var server = Server.start("db").0
  for _ in 0..400 {
    _ = send_text(edit server, "ann", 0, "x".repeat(3000))
    _ = server.commit("ann")
  }

  expect server.log.file.size < 1 << 18
  _ = server.restart()
  expect server.saved(0).version == 400
}

test "a checkpoint that carries much over isn't soon followed by another" {
  var server = Server.start("db", min_bytes_between_checkpoints: 0).0
  _ = send_text(edit server, "ann", 0, "x".repeat(3000))
  server.checkpoint()
  _ = send_text(edit server, "bob", 1, "x".repeat(2000))
  expect not server.is_checkpoint_due()

  _ = send_text(edit server, "cat", 2, "x".repeat(2000))
  expect server.is_checkpoint_due()
}

// The requests that write to the log, any of which may find that a checkpoint is due.
type Request = send | commit | abort | kill

// Bob has a commit that isn't merged, Ann and Cat have drafts, and Dan's was abandoned.
fn server_before_checkpoint() -> Server {
  var server = Server.start("db", min_bytes_between_checkpoints: 1000).0
  _ = send_text(edit server, "dan", 4, "dan's")
  _ = server.recover_client("dan")
  _ = send_text(edit server, "bob", 2, "bob's")
  _ = server.commit("bob")
  _ = send_text(edit server, "cat", 3, "cat's")
  _ = send_text(edit server, "ann", 0, "one")
  _ = send_text(edit server, "ann", 1, "two")

  // The long name pads the log.
  server.abort("eve".repeat(400))
  expect server.is_checkpoint_due()
  server
}

fn Server.ask_as_ann(edit self, request: Request) {
  match request {
    :send => _ = send_text(edit self, "ann", 1, "new")
    :commit => _ = @commit("ann")
    :abort => @abort("ann")
    :kill => _ = @recover_client("ann")
  }
}

// Recovers the store, and returns the values that it has kept and those that it has abandoned.
pub fn recovered_values() -> Text {
  (server, _) = Server.start("db")
  kept = List.filled_by(5, number => server.saved(u32(number)))
  abandoned = server.abandoned.in_order().flat_map(listed => listed.edits)
  "{values(kept)} | {values(abandoned.map(change => change.record))}"
}

fn values(records: [Record]) -> Text {
  records.filter_map(found => found.value?.utf8_lossy()).join(" ")
}

const values_before = "bob's | dan's one two cat's"

table values_after(request: Request) -> Str {
  :send   => "bob's | dan's one new cat's"
  :commit => "one two bob's | dan's cat's"
  :abort  => "bob's | dan's cat's"
  :kill   => "bob's | dan's one two cat's"
}

test "a request that sets off a checkpoint survives a power cut" {
  request = each(Request.all)
  {
    var server = server_before_checkpoint()
    size = server.log.file.size
    server.ask_as_ann(request)
    expect server.log.file.size < size
  }

  Disk.restart(each(0..3))
  expect recovered_values() == values_after(request)
}

test "drafts that were dropped at a checkpoint aren't revived by their client's next commit" {
  request = each(Request.abort, :kill)
  {
    var server = server_before_checkpoint()
    server.ask_as_ann(request)
    _ = send_text(edit server, "ann", 0, "later")
    _ = server.commit("ann")
  }

  abandoned = if request is :kill { "dan's one two cat's" } else { "dan's cat's" }
  expect recovered_values() == "later bob's | {abandoned}"
}

test "a power cut during a request's checkpoint loses nothing that was confirmed" {
  set_time_limit(120s)
  request = each(Request.all)
  changes = each(0..=16)
  var is_confirmed = true
  {
    var server = server_before_checkpoint()
    Disk.power_loss_after = changes
    server.ask_as_ann(request) catch io.Error { .. } { is_confirmed = false }
  }

  Disk.restart(each(0..5))
  found = recovered_values()
  expect found == values_after(request) or (not is_confirmed and found == values_before)

  // The cuts reach from before the request's first change to after its last.
  if changes is 0 | 16 { expect is_confirmed == (changes == 16) }
}
