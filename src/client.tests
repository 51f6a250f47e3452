import system { FakeDisk }
import ./tests/helpers/samples { at }

with Fs, Disk, FileInfo, FileControl = FakeDisk.new()

const first_page = PageNumber(0)

fn connect(host: Server, name: Str) -> Client {
  var client = Client.new(name)
  client.fetch(host, first_page)
  client
}

fn Client.put_text(edit self, edit host: Server, slot: Slot, text: Str) {
  before = @claim_record(edit host, at(0, slot))
  _ = @reserve(edit host, first_page, max(text.size - before.size(), 0))
  @write(host, at(0, slot), copy text.bytes)
}

fn Client.text(self, slot: Slot) -> Text? {
  @copies[first_page].get(slot).value.map(value => value.utf8_lossy())
}

test "a claim brings its record up to date, and a fetch keeps the client's own edits" {
  var host = Server.start("db").0
  var ann = connect(host, "ann"), bob = connect(host, "bob")
  ann.put_text(edit host, 0, "zero")
  ann.put_text(edit host, 1, "one")
  expect ann.commit(edit host).records == 2

  _ = bob.claim_record(edit host, at(0, 0))
  expect bob.text(0) == "zero" and bob.text(1) is none

  bob.put_text(edit host, 0, "mine")
  bob.fetch(host, first_page)
  expect bob.text(0) == "mine" and bob.text(1) == "one"

  bob.abort(edit host)
  expect bob.text(0) == "zero" and bob.unsent.is_empty()
}

test "an edit needs a claim, and a page's edits share its grant" {
  var host = Server.start("db").0
  var ann = connect(host, "ann")
  expect ann.write(host, at(0, 0), none) fails Refusal.not_claimed

  ann.put_text(edit host, 0, "abcd")
  _ = ann.claim_record(edit host, at(0, 1))
  expect ann.write(host, at(0, 1), copy "xy".bytes) fails Refusal.grant_too_small(2)

  ann.write(host, at(0, 0), copy "ab".bytes)
  ann.write(host, at(0, 1), copy "xy".bytes)
  expect ann.send(edit host) == 3
}

test "granted bytes can be used even if the copy is full of old records" {
  var host = Server.start("db").0
  var ann = connect(host, "ann")
  ann.put_text(edit host, 0, "a".repeat(3312))
  _ = ann.commit(edit host)
  var bob = connect(host, "bob")

  ann.put_text(edit host, 0, "")
  _ = ann.commit(edit host)
  bob.put_text(edit host, 1, "b".repeat(3312))
  expect bob.commit(edit host).records == 1 and bob.text(0) == ""
}

test "a claimed record fits in a copy that's full of old records, and the client's edits stay" {
  var host = Server.start("db").0
  var ann = connect(host, "ann")
  ann.put_text(edit host, 0, "a".repeat(3308))
  _ = ann.commit(edit host)
  var bob = connect(host, "bob")
  bob.put_text(edit host, 2, "mine")

  ann.put_text(edit host, 0, "")
  _ = ann.commit(edit host)
  ann.put_text(edit host, 1, "b".repeat(3308))
  _ = ann.commit(edit host)

  _ = bob.claim_record(edit host, at(0, 1))
  expect bob.text(0) == "" and bob.text(1) == "b".repeat(3308) and bob.text(2) == "mine"
}
