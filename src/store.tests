import file_details
import system { FakeDisk }
import ./recovery { RebuiltPage, Recovery, recover }
import ./tests/helpers/samples { entry, record, transaction }

with Fs, Disk, FileInfo, FileControl = FakeDisk.new()

pub fn save_record(store: Store, number: u32, slot: Slot, value: Record) {
  var stored = Page.empty()
  stored.put(slot, value)
  store.save_page(PageNumber(number), stored)
}

test "pages are visited in order, whether they're in a file or only in the log" {
  store = Store.open("db")
  _ = store.replace_log([:unmerged(entry("ann", 9, 0, record(1, "logged")).change)])
  save_record(store, 10, 0, record(1, "saved"))

  var seen = List<(u32, Record)>()
  expect store.each_page((number, found) => seen.push((u32(number), found.get(0)))).is_empty()
  expect seen == [(u32(9), record(1, "logged")), (u32(10), record(1, "saved"))]
}

test "a store has one server at a time" {
  expect Store.open_to_read("db") fails StoreError.no_store
  _store = Store.open("db")
  expect Store.open("db") fails StoreError.in_use
  expect Store.open_to_read("db") fails StoreError.in_use
}

// Leaves the disk as a kill between the log's last write and its sync would.
pub fn unsync_log_from(synced_size: Size) {
  whole = io.read("db/log")
  io.save("db/log", whole[..synced_size])
  io.open_to_write("db/log").add(whole[synced_size..])
}

// Ann's entry isn't durable. If it were lost, Bob's would take its number.
test "the numbers that are read from a killed store outlast a power cut" {
  (from_ann, from_bob) = (entry("ann", 0, 0, record(1, "a")), entry("bob", 0, 1, record(1, "b")))
  {
    store = Store.open("db")
    var log = store.replace_log([:sent(from_bob)])
    synced_size = log.file.size
    log.append([:sent(from_ann)])
    unsync_log_from(synced_size)

    // The next recovery may be killed too, before it has synced its new log's name.
    if each(false, true) {
      _ = EventLog.replace(store.folder, "saving", Findings.read(store, :stop).carry_over())
      io.rename("db/saving", "db/log", durable: false)
    }
  }

  shown = Store.open_to_read("db").abandoned_edits()
  expect shown.in_order() == [transaction(1, [from_ann]), transaction(2, [from_bob])]

  Disk.restart(each(0..10))
  expect recover(Store.open("db")).abandoned == shown
}

test "the list can be read from a disk that can't be written" {
  lost = entry("ann", 0, 0, record(1, "lost"))
  _ = Store.open("db").replace_log([:sent(lost)])
  file_details.chmod("db/log", 0x124)  // r--r--r--
  if each(false, true) {
    Disk.sync.answer_next(:failed(each(:read_only, :unsupported, :invalid)))
  }

  expect Store.open_to_read("db").abandoned_edits().in_order() == [transaction(1, [lost])]
}

test "the last page is found by its file, and a killed save's leftover is skipped" {
  store = Store.open("db")
  _ = recover(store)
  save_record(store, u32.max_value(), 0, record(1, "last"))
  io.save("db/pages/.0.saving~", "part of a page")

  var seen = List<u32>()
  expect store.each_page((number, _) => seen.push(u32(number))).is_empty()
  expect seen == [u32.max_value()]
}

test "readers share a store, and keep a server out" {
  _ = Store.open("db")
  _readers = (Store.open_to_read("db"), Store.open_to_read("db"))
  expect Store.open("db") fails StoreError.in_use
}

// Leaves a log whose last write is a commit of two pages, of which page 0 has its part.
fn save_half_of_commit(store: Store) {
  sent = [0, 1].map(number => entry("ann", u32(number), 0, record(1, "new")))
  var log = store.replace_log([])
  log.append(sent.map(own => Event.sent(own)))
  log.append([:committed("ann")])
  log.note_commit(sent.map(own => own.change.address))
  store.mark_log(edit log, PageNumber(0), [0])
  save_record(store, 0, 0, record(1, "new"))
}

test "a damaged mark only gets a store refused if the log's end can't be read either" {
  store = Store.open("db")
  save_half_of_commit(store)
  var mark = io.read("db/log.mark")
  at = each(0..mark.size)
  if each(true, false) { mark.truncate(at) } else { mark[at] ^= 1 }
  io.save("db/log.mark", mark)

  whole = io.read("db/log")
  io.save("db/log", whole[..whole.size - 40])
  expect recover(store) fails StoreError.damaged_log

  io.save("db/log", whole)
  expect recover(store).recovery.rebuilt == [RebuiltPage { number: PageNumber(1), slots: [0] }]
  expect not io.exists("db/log.mark")
}

test "a mark that outlasts its log isn't taken for the next one's, even if it draws the same salt" {
  store = Store.open("db")
  Random.below.answer_next(7)
  save_half_of_commit(store)
  mark = io.read("db/log.mark")
  expect Mark.decode(mark)?.salt == 7

  Random.below.answer_next(7)
  _ = store.replace_log([])
  io.save("db/log.mark", mark)
  expect recover(store).recovery == Recovery { rebuilt: [], abandoned: [] }
}

test "without a mark, a damaged commit is still noticed by its drafts" {
  store = Store.open("db")
  save_half_of_commit(store)
  io.remove("db/log.mark")
  whole = io.read("db/log")
  io.save("db/log", whole[..whole.size - 1])
  expect recover(store) fails StoreError.damaged_log
}

test "a page that its commits don't fit in is left out, and the next is still visited" {
  store = Store.open("db")
  _ = store.replace_log([:unmerged(entry("ann", 0, 1, record(1, "y".repeat(3000))).change)])
  save_record(store, 0, 0, record(1, "x".repeat(3000)))
  save_record(store, 1, 0, record(1, "whole"))

  var seen = List<u32>()
  expect store.each_page((number, _) => seen.push(u32(number))) is [:damaged(left_out)]
    and left_out == PageNumber(0)
  expect seen == [1]
}

test "a damaged page doesn't hide that the log is damaged too" {
  store = Store.open("db")
  save_half_of_commit(store)
  whole = io.read("db/log")
  io.save("db/log", whole[..whole.size - 1])
  (has_mark, damaged) = each((true, "pages/0"), (true, "pages/1"), (false, "pages/1"))
  if not has_mark { io.remove("db/log.mark") }

  store.folder.save(damaged, "not a page")
  expect store.each_page((_, _) => panic("a page was visited")) fails StoreError.damaged_log
}
