fn record(version: Int, text: Str) -> Record { Record { version, value: copy text.bytes } }

fn empty() -> SharedPage { SharedPage.new(Page.empty()) }

test "a record has one holder, until that client commits or lets go" {
  var shared = empty()
  expect shared.claim_record("ann", 0) == Record {}
  expect shared.claim_record("bob", 0) fails Refusal.claimed_by("ann")
  expect shared.accept_entry("bob", 0, record(1, "")) fails Refusal.not_claimed

  shared.grant("ann", 3)
  shared.accept_entry("ann", 0, record(1, "one"))
  shared.commit("ann")
  expect shared.claim_record("bob", 0) == record(1, "one")
  expect shared.accept_entry("bob", 0, record(1, "two")) fails Refusal.wrong_version

  shared.accept_entry("bob", 0, record(2, "two"))
  shared.release("bob")
  expect shared.claim_record("ann", 0) == record(1, "one")
}

test "grants add up to the free bytes at most, and what's unused comes back" {
  var shared = empty()
  shared.grant("ann", 3000)
  expect shared.grant("bob", 313) fails Refusal.not_enough_free(312)
  shared.grant("bob", 312)

  _ = shared.claim_record("ann", 0)
  shared.accept_entry("ann", 0, record(1, "0123456789"))
  expect shared.free_bytes() == 0

  shared.commit("ann")
  expect shared.free_bytes() == 2990
}

test "an entry has to fit in its grant, and a smaller one gives bytes back" {
  var shared = empty()
  _ = shared.claim_record("ann", 0)
  shared.grant("ann", 4)
  expect shared.accept_entry("ann", 0, record(1, "abcdef")) fails Refusal.grant_too_small(2)

  shared.accept_entry("ann", 0, record(1, "abcd"))
  shared.accept_entry("ann", 0, record(1, "a"))
  expect shared.unused_grant("ann") == 3
}
