// src/tests/damaged_log.tests tries the same rule on whole runs.
import system { FakeDisk }
import ./inspection { committed_pages }
import ./page { PageNumber }
import ./recovery { RebuiltPage, Recovery, recover }
import ./store { Store, StoreError }
import ./tests/helpers/samples { entry, record }

with Fs, Disk, FileInfo, FileControl = FakeDisk.new()

// Leaves a log whose last write is a commit of two pages, of which page 0 has its part.
fn save_half_of_commit(store: Store) {
  sent = [0, 1].map(number => entry("ann", u32(number), 0, record(1, "new")))
  var log = store.replace_log([])
  log.append(sent.map(own => Event.sent(own)))
  log.append([:committed("ann")])

  var merged = Page.empty()
  merged.put(0, record(1, "new"))
  store.save_page(edit log, PageNumber(0), merged, gained: [0])
}

test "a damaged mark only gets a store refused if the log's end can't be read either" {
  store = Store.open("db")
  save_half_of_commit(store)
  var mark = io.read("db/log.mark")
  at = each(0..mark.size)
  if each(true, false) { mark.truncate(at) } else { mark[at] ^= 1 }
  io.save("db/log.mark", mark)

  whole = io.read("db/log")
  io.save("db/log", whole[..whole.size - 40])
  expect recover(store) fails StoreError.damaged_log

  io.save("db/log", whole)
  expect recover(store).recovery.rebuilt == [RebuiltPage { number: PageNumber(1), slots: [0] }]
  expect not io.exists("db/log.mark")
}

test "a mark that outlasts its log isn't taken for the next one's, even if it draws the same salt" {
  store = Store.open("db")
  Random.below.answer_next(7)
  save_half_of_commit(store)
  mark = io.read("db/log.mark")
  expect Mark.decode(mark)?.salt == 7

  Random.below.answer_next(7)
  _ = store.replace_log([])
  io.save("db/log.mark", mark)
  expect recover(store).recovery == Recovery { rebuilt: [], abandoned: [] }
}

test "without a mark, a damaged commit is still noticed by its drafts" {
  store = Store.open("db")
  save_half_of_commit(store)
  io.remove("db/log.mark")
  whole = io.read("db/log")
  io.save("db/log", whole[..whole.size - 1])
  expect recover(store) fails StoreError.damaged_log
}

test "a damaged page doesn't hide that the log is damaged too" {
  store = Store.open("db")
  save_half_of_commit(store)
  whole = io.read("db/log")
  io.save("db/log", whole[..whole.size - 1])
  (has_mark, damaged) = each((true, 0), (true, 1), (false, 1))
  if not has_mark { io.remove("db/log.mark") }

  io.save("db/pages/{damaged}", "not a page")
  expect committed_pages(store) fails StoreError.damaged_log
}

fn saved_size() -> Size? {
  if read_mark(io.Folder.open_to_read("db")) is :whole(mark) { mark.size } else { none }
}

test "the mark covers a record's last commit, even of a draft from before a checkpoint" {
  store = Store.open("db")
  var log = store.replace_log([:sent(entry("ann", 0, 0, record(1, "carried over")))])
  log.append([:committed("ann")])
  end_of_commit = log.file.size

  // Bob's commit doesn't have the draft that he aborted.
  log.append([:sent(entry("bob", 0, 0, record(2, "dropped"))), :aborted("bob")])
  log.append([:sent(entry("bob", 1, 0, record(1, "elsewhere"))), :committed("bob")])
  expect saved_size() is none

  var merged = Page.empty()
  merged.put(0, record(1, "carried over"))
  store.save_page(edit log, PageNumber(0), merged, gained: [0])
  expect saved_size() == end_of_commit
}
