import ./tests/helpers/samples { record }

fn empty() -> SharedPage { SharedPage.new(Page.empty()) }

test "a record has one holder, until that client commits or aborts" {
  var shared = empty()
  expect shared.claim_record("ann", 0) == Record {}
  expect shared.claim_record("bob", 0) fails Refusal.claimed_by("ann")
  expect shared.accept_entry("bob", 0, record(1, "")) fails Refusal.not_claimed

  shared.grant("ann", 3)
  shared.accept_entry("ann", 0, record(1, "one"))
  shared.commit("ann")
  expect shared.claim_record("bob", 0) == record(1, "one")
  expect shared.accept_entry("bob", 0, record(1, "two")) fails Refusal.wrong_version

  shared.accept_entry("bob", 0, record(2, "two"))
  shared.abort("bob")
  expect shared.claim_record("ann", 0) == record(1, "one")
}

test "only its holder can release a record, and only if it has no draft" {
  var shared = empty()
  expect shared.release_record("ann", 0) fails Refusal.not_claimed

  _ = shared.claim_record("ann", 0)
  _ = shared.claim_record("ann", 1)
  shared.grant("ann", 5)
  shared.accept_entry("ann", 1, record(1, "one"))
  expect shared.release_record("bob", 0) fails Refusal.not_claimed
  expect shared.release_record("ann", 1) fails Refusal.has_draft

  shared.release_record("ann", 0)
  expect shared.claim_record("bob", 0) == Record {}
  expect shared.claim_record("bob", 1) fails Refusal.claimed_by("ann")
  expect shared.unused_grant("ann") == 2
}

test "grants add up to the free bytes at most, and what's unused comes back" {
  var shared = empty()
  shared.grant("ann", 3000)
  expect shared.grant("bob", 313) fails Refusal.not_enough_free(312)
  shared.grant("bob", 312)

  _ = shared.claim_record("ann", 0)
  shared.accept_entry("ann", 0, record(1, "0123456789"))
  expect shared.free_bytes() == 0

  shared.commit("ann")
  expect shared.free_bytes() == 2990
}

test "an entry has to fit in its grant, and a smaller one gives bytes back" {
  var shared = empty()
  _ = shared.claim_record("ann", 0)
  shared.grant("ann", 4)
  expect shared.accept_entry("ann", 0, record(1, "abcdef")) fails Refusal.grant_too_small(2)

  shared.accept_entry("ann", 0, record(1, "abcd"))
  shared.accept_entry("ann", 0, record(1, "a"))
  expect shared.unused_grant("ann") == 3
}

// Fetches the page, edits one record, and sends its log entry. Returns the edited copy.
fn edited_copy(edit shared: SharedPage, client: Str, slot: Slot, text: Str) -> Page {
  var local = shared.committed_page()
  base = shared.claim_record(client, slot)
  edited = record(base.version + 1, text)
  shared.grant(client, growth(base, edited))
  shared.accept_entry(client, slot, edited)
  local.put(slot, edited)
  local
}

test "copies with different layouts are merged by slot" {
  var shared = empty()
  from_ann = edited_copy(edit shared, "ann", 0, "ann's")
  from_bob = edited_copy(edit shared, "bob", 1, "bob's")
  expect from_ann.extent(0) == from_bob.extent(1)

  shared.commit("ann")
  shared.commit("bob")
  expect shared.merge(from_bob) == [(1, Verdict.merged)]
  expect shared.merge(from_ann) == [(0, Verdict.merged), (1, Verdict.outdated)]
  expect shared.merged_page().records()[..2] == [record(1, "ann's"), record(1, "bob's")]
}

test "a dropped edit isn't mistaken for a committed one of the same version" {
  var shared = empty()
  dropped = edited_copy(edit shared, "ann", 0, "dropped")
  expect shared.merge(dropped) == [(0, Verdict.uncommitted)]
  shared.abort("ann")

  _ = edited_copy(edit shared, "bob", 0, "kept")
  shared.commit("bob")
  expect shared.merge(dropped) == [(0, Verdict.uncommitted)]
  expect shared.merge(shared.committed_page()) == [(0, Verdict.merged)]
  expect shared.merged_page().get(0) == record(1, "kept")
}

test "the bytes of a record that shrank are free once it's merged" {
  var shared = empty()
  large = edited_copy(edit shared, "ann", 0, "x".repeat(3312))
  shared.commit("ann")
  _ = shared.merge(large)

  small = edited_copy(edit shared, "ann", 0, "x")
  shared.commit("ann")
  expect shared.free_bytes() == 0
  _ = shared.merge(small)
  expect shared.free_bytes() == 3311
}
