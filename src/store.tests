import system { FakeDisk }
import ./inspection { committed_pages }
import ./recovery { RebuiltPage, Recovery, recover }
import ./tests/helpers/samples { entry, record }

with Fs, Disk, FileInfo, FileControl = FakeDisk.new()

pub fn save_record(store: Store, number: u32, slot: Slot, value: Record) {
  var stored = Page.empty()
  stored.put(slot, value)
  store.save_page(PageNumber(number), stored)
}

test "a store has one server at a time" {
  expect Store.open_to_read("db") fails StoreError.no_store
  _store = Store.open("db")
  expect Store.open("db") fails StoreError.in_use
  expect Store.open_to_read("db") fails StoreError.in_use
}

// Leaves the disk as a kill between the log's last write and its sync would.
pub fn unsync_log_from(synced_size: Size) {
  whole = io.read("db/log")
  io.save("db/log", whole[..synced_size])
  io.open_to_write("db/log").add(whole[synced_size..])
}

test "readers share a store, and keep a server out" {
  _ = Store.open("db")
  _readers = (Store.open_to_read("db"), Store.open_to_read("db"))
  expect Store.open("db") fails StoreError.in_use
}

// Leaves a log whose last write is a commit of two pages, of which page 0 has its part.
fn save_half_of_commit(store: Store) {
  sent = [0, 1].map(number => entry("ann", u32(number), 0, record(1, "new")))
  var log = store.replace_log([])
  log.append(sent.map(own => Event.sent(own)))
  log.append([:committed("ann")])
  log.note_commit(sent.map(own => own.change.address))
  store.mark_log(edit log, PageNumber(0), [0])
  save_record(store, 0, 0, record(1, "new"))
}

test "a damaged mark only gets a store refused if the log's end can't be read either" {
  store = Store.open("db")
  save_half_of_commit(store)
  var mark = io.read("db/log.mark")
  at = each(0..mark.size)
  if each(true, false) { mark.truncate(at) } else { mark[at] ^= 1 }
  io.save("db/log.mark", mark)

  whole = io.read("db/log")
  io.save("db/log", whole[..whole.size - 40])
  expect recover(store) fails StoreError.damaged_log

  io.save("db/log", whole)
  expect recover(store).recovery.rebuilt == [RebuiltPage { number: PageNumber(1), slots: [0] }]
  expect not io.exists("db/log.mark")
}

test "a mark that outlasts its log isn't taken for the next one's, even if it draws the same salt" {
  store = Store.open("db")
  Random.below.answer_next(7)
  save_half_of_commit(store)
  mark = io.read("db/log.mark")
  expect Mark.decode(mark)?.salt == 7

  Random.below.answer_next(7)
  _ = store.replace_log([])
  io.save("db/log.mark", mark)
  expect recover(store).recovery == Recovery { rebuilt: [], abandoned: [] }
}

test "without a mark, a damaged commit is still noticed by its drafts" {
  store = Store.open("db")
  save_half_of_commit(store)
  io.remove("db/log.mark")
  whole = io.read("db/log")
  io.save("db/log", whole[..whole.size - 1])
  expect recover(store) fails StoreError.damaged_log
}

test "a damaged page doesn't hide that the log is damaged too" {
  store = Store.open("db")
  save_half_of_commit(store)
  whole = io.read("db/log")
  io.save("db/log", whole[..whole.size - 1])
  (has_mark, damaged) = each((true, "pages/0"), (true, "pages/1"), (false, "pages/1"))
  if not has_mark { io.remove("db/log.mark") }

  store.folder.save(damaged, "not a page")
  expect committed_pages(store) fails StoreError.damaged_log
}
