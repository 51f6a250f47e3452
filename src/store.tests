import file_details
import system { FakeDisk }
import ./log_file { LogFile }
import ./tests/helpers/samples { entry, record, transaction }

with Fs, Disk, FileInfo, FileControl = FakeDisk.new()

fn save_record(store: Store, number: u32, slot: Slot, value: Record) {
  var stored = Page.empty()
  stored.put(slot, value)
  store.save_page(PageNumber(number), stored)
}

test "recovery rebuilds what the pages lack, and abandons what wasn't committed" {
  store = Store.open("db")
  unfinished = entry("bob", 1, 5, record(1, "unfinished"))
  _ = store.replace_log([
    :sent(entry("ann", 0, 0, record(1, "merged"))),
    :sent(entry("ann", 1, 2, record(1, "logged"))),
    :sent(unfinished),
    :committed("ann"),
  ])
  save_record(store, 0, 0, record(1, "merged"))
  expect store.abandoned_edits().in_order() == [transaction(1, [unfinished])]

  expect store.recover().recovery == Recovery {
    rebuilt: [RebuiltPage { number: PageNumber(1), slots: [2] }],
    abandoned: [transaction(1, [unfinished])],
  }

  expect store.read_page(PageNumber(1)).get(2) == record(1, "logged")
  expect store.read_page(PageNumber(1)).get(5) == Record {}

  again = store.recover()
  expect again.recovery == Recovery { rebuilt: [], abandoned: [] }
    and again.abandoned.in_order() == [transaction(1, [unfinished])]
}

test "a log that's older than a page doesn't undo it" {
  store = Store.open("db")
  _ = store.replace_log([:unmerged(entry("ann", 0, 0, record(1, "old")).change)])
  save_record(store, 0, 0, record(2, "new"))
  expect store.recover().recovery.rebuilt.is_empty()
  expect store.read_page(PageNumber(0)).get(0) == record(2, "new")
}

test "rebuilding one slot keeps a page's other records, and any that's newer than the log's" {
  store = Store.open("db")
  _ = store.replace_log([
    :unmerged(entry("ann", 0, 0, record(1, "old")).change),
    :unmerged(entry("ann", 0, 63, Record { version: 2 }).change),
    :sent(entry("bob", 0, 1, record(2, "never committed"))),
  ])
  var stored = Page.empty()
  stored.put(0, record(2, "new"))
  stored.put(1, record(1, "kept"))
  stored.put(63, record(1, "deleted since"))
  store.save_page(PageNumber(0), stored)

  expect store.recover().recovery.rebuilt == [RebuiltPage { number: PageNumber(0), slots: [63] }]
  stored.put(63, Record { version: 2 })
  expect store.read_page(PageNumber(0)).records() == stored.records()
}

test "pages are visited in order, whether they're in a file or only in the log" {
  store = Store.open("db")
  _ = store.replace_log([:unmerged(entry("ann", 9, 0, record(1, "logged")).change)])
  save_record(store, 10, 0, record(1, "saved"))

  var seen = List<(u32, Record)>()
  expect store.each_page((number, found) => seen.push((u32(number), found.get(0)))).is_empty()
  expect seen == [(u32(9), record(1, "logged")), (u32(10), record(1, "saved"))]
}

test "damage is refused, and not taken for an empty store" {
  store = Store.open("db")
  save_record(store, 0, 0, record(1, "x".repeat(3000)))
  expect store.recover() fails StoreError.missing_log

  _ = store.replace_log([:unmerged(entry("ann", 0, 1, record(1, "y".repeat(3000))).change)])
  expect store.recover() fails DamagedPage { number: PageNumber(0) }

  io.save("db/pages/0", "not a page")
  expect store.read_page(PageNumber(0)) fails DamagedPage { number: PageNumber(0) }

  io.save("db/log", "not a log")
  expect store.recover() fails StoreError.damaged_log

  _ = LogFile.replace(store.folder, log_name, "a whole frame, but not a batch")
  expect store.recover() fails StoreError.damaged_log
}

test "a log that needs a number past the highest is refused as damaged" {
  store = Store.open("db")
  lost = entry("ann", 0, 0, record(1, "lost"))
  _ = store.replace_log([:numbered(Int.max_value() - 1), :abandoned(lost)])
  expect store.recover().abandoned.in_order() == [transaction(Int.max_value(), [lost])]

  highest = each(Event.numbered(Int.max_value()), :listed(transaction(Int.max_value(), [lost])))
  _ = store.replace_log([highest, :abandoned(lost)])
  expect store.recover() fails StoreError.damaged_log
}

test "a store has one server at a time" {
  expect Store.open_to_read("db") fails StoreError.no_store
  _store = Store.open("db")
  expect Store.open("db") fails StoreError.in_use
  expect Store.open_to_read("db") fails StoreError.in_use
}

// Leaves the disk as a kill between the log's last write and its sync would.
fn unsync_log_from(synced_size: Size) {
  whole = io.read("db/log")
  io.save("db/log", whole[..synced_size])
  io.open_to_write("db/log").add(whole[synced_size..])
}

test "a commit that was never synced isn't half kept if the power fails during recovery" {
  {
    store = Store.open("db")
    var log = store.replace_log(
      [0, 1].map(number => Event.sent(entry("ann", u32(number), 0, record(1, "new"))))
    )
    synced_size = log.file.size
    log.append([:committed("ann")])
    unsync_log_from(synced_size)

    Disk.power_loss_after = each(0..25)
    _ = store.recover() catch io.Error { .. } {}
  }

  Disk.restart(each(0..10))
  store = Store.open("db")
  _ = store.recover()
  expect store.read_page(PageNumber(0)).get(0) == store.read_page(PageNumber(1)).get(0)
}

// Ann's entry isn't durable. If it were lost, Bob's would take its number.
test "the numbers that are read from a killed store outlast a power cut" {
  (from_ann, from_bob) = (entry("ann", 0, 0, record(1, "a")), entry("bob", 0, 1, record(1, "b")))
  {
    store = Store.open("db")
    var log = store.replace_log([:sent(from_bob)])
    synced_size = log.file.size
    log.append([:sent(from_ann)])
    unsync_log_from(synced_size)

    // The next recovery may be killed too, before it has synced its new log's name.
    if each(false, true) {
      _ = EventLog.replace(store.folder, "saving", Findings.read(store, :stop).carry_over())
      io.rename("db/saving", "db/log", durable: false)
    }
  }

  shown = Store.open_to_read("db").abandoned_edits()
  expect shown.in_order() == [transaction(1, [from_ann]), transaction(2, [from_bob])]

  Disk.restart(each(0..10))
  expect Store.open("db").recover().abandoned == shown
}

test "the list can be read from a disk that can't be written" {
  lost = entry("ann", 0, 0, record(1, "lost"))
  _ = Store.open("db").replace_log([:sent(lost)])
  file_details.chmod("db/log", 0x124)  // r--r--r--
  if each(false, true) {
    Disk.sync.answer_next(:failed(each(:read_only, :unsupported, :invalid)))
  }

  expect Store.open_to_read("db").abandoned_edits().in_order() == [transaction(1, [lost])]
}

test "a page whose save was killed before its name was synced survives recovery and a power cut" {
  kept = record(1, "kept")
  {
    store = Store.open("db")
    _ = store.replace_log([:unmerged(entry("ann", 0, 0, kept).change)])

    var merged = Page.empty()
    merged.put(0, kept)
    io.save("db/pages/saving", merged.encode(PageNumber(0)))
    io.rename("db/pages/saving", "db/pages/0", durable: false)
    expect store.recover().recovery.rebuilt.is_empty()
  }

  Disk.restart(each(0..10))
  store = Store.open("db")
  _ = store.recover()
  expect store.read_page(PageNumber(0)).get(0) == kept
}

test "a torn commit is reported, and its drafts are abandoned" {
  store = Store.open("db")
  sent = entry("ann", 0, 0, record(1, "torn"))
  {
    var log = store.replace_log([:sent(sent)])
    log.append([:committed("ann")])
  }

  whole = io.read("db/log")
  io.save("db/log", whole[..whole.size - 1])
  expect store.recover().recovery
    == Recovery { rebuilt: [], abandoned: [transaction(1, [sent])], has_torn_end: true }
}

test "the last page is found by its file, and a killed save's leftover is skipped" {
  store = Store.open("db")
  _ = store.recover()
  save_record(store, u32.max_value(), 0, record(1, "last"))
  io.save("db/pages/.0.saving~", "part of a page")

  var seen = List<u32>()
  expect store.each_page((number, _) => seen.push(u32(number))).is_empty()
  expect seen == [u32.max_value()]
}

test "readers share a store, and keep a server out" {
  _ = Store.open("db")
  _readers = (Store.open_to_read("db"), Store.open_to_read("db"))
  expect Store.open("db") fails StoreError.in_use
}

// Leaves a log whose last write is a commit of two pages, of which page 0 has its part.
fn save_half_of_commit(store: Store) {
  sent = [0, 1].map(number => entry("ann", u32(number), 0, record(1, "new")))
  var log = store.replace_log([])
  log.append(sent.map(own => Event.sent(own)))
  log.append([:committed("ann")])
  log.note_commit(sent.map(own => own.change.address))
  store.mark_log(edit log, PageNumber(0), [0])
  save_record(store, 0, 0, record(1, "new"))
}

test "a damaged mark only gets a store refused if the log's end can't be read either" {
  store = Store.open("db")
  save_half_of_commit(store)
  var mark = io.read("db/log.mark")
  at = each(0..mark.size)
  if each(true, false) { mark.truncate(at) } else { mark[at] ^= 1 }
  io.save("db/log.mark", mark)

  whole = io.read("db/log")
  io.save("db/log", whole[..whole.size - 40])
  expect store.recover() fails StoreError.damaged_log

  io.save("db/log", whole)
  expect store.recover().recovery.rebuilt == [RebuiltPage { number: PageNumber(1), slots: [0] }]
  expect not io.exists("db/log.mark")
}

test "a mark that outlasts its log isn't taken for the next one's, even if it draws the same salt" {
  store = Store.open("db")
  Random.below.answer_next(7)
  save_half_of_commit(store)
  mark = io.read("db/log.mark")
  expect Mark.decode(mark)?.salt == 7

  Random.below.answer_next(7)
  _ = store.replace_log([])
  io.save("db/log.mark", mark)
  expect store.recover().recovery == Recovery { rebuilt: [], abandoned: [] }
}

test "without a mark, a damaged commit is still noticed by its drafts" {
  store = Store.open("db")
  save_half_of_commit(store)
  io.remove("db/log.mark")
  whole = io.read("db/log")
  io.save("db/log", whole[..whole.size - 1])
  expect store.recover() fails StoreError.damaged_log
}

test "a page that its commits don't fit in is left out, and the next is still visited" {
  store = Store.open("db")
  _ = store.replace_log([:unmerged(entry("ann", 0, 1, record(1, "y".repeat(3000))).change)])
  save_record(store, 0, 0, record(1, "x".repeat(3000)))
  save_record(store, 1, 0, record(1, "whole"))

  var seen = List<u32>()
  expect store.each_page((number, _) => seen.push(u32(number))) is [:damaged(left_out)]
    and left_out == PageNumber(0)
  expect seen == [1]
}

test "a damaged page doesn't hide that the log is damaged too" {
  store = Store.open("db")
  save_half_of_commit(store)
  whole = io.read("db/log")
  io.save("db/log", whole[..whole.size - 1])
  (has_mark, damaged) = each((true, "pages/0"), (true, "pages/1"), (false, "pages/1"))
  if not has_mark { io.remove("db/log.mark") }

  store.folder.save(damaged, "not a page")
  expect store.each_page((_, _) => panic("a page was visited")) fails StoreError.damaged_log
}
