import system { FakeDisk }
import ./inspection { abandoned_edits }
import ./log_file { LogFile }
import ./page { Page, Record }
import ./store { DamagedPage, StoreError, save_record, unsync_log_from }
import ./tests/helpers/samples { entry, record, transaction }

with Fs, Disk, FileInfo, FileControl = FakeDisk.new()

test "recovery rebuilds what the pages lack, and abandons what wasn't committed" {
  store = Store.open("db")
  unfinished = entry("bob", 1, 5, record(1, "unfinished"))
  _ = store.replace_log([
    :sent(entry("ann", 0, 0, record(1, "merged"))),
    :sent(entry("ann", 1, 2, record(1, "logged"))),
    :sent(unfinished),
    :committed("ann"),
  ])
  save_record(store, 0, 0, record(1, "merged"))
  expect abandoned_edits(store).list.in_order() == [transaction(1, [unfinished])]

  expect recover(store).recovery == Recovery {
    rebuilt: [RebuiltPage { number: PageNumber(1), slots: [2] }],
    abandoned: [transaction(1, [unfinished])],
  }

  expect store.read_page(PageNumber(1)).get(2) == record(1, "logged")
  expect store.read_page(PageNumber(1)).get(5) == Record {}

  again = recover(store)
  expect again.recovery == Recovery { rebuilt: [], abandoned: [] }
    and again.abandoned.in_order() == [transaction(1, [unfinished])]
}

test "a log that's older than a page doesn't undo it" {
  store = Store.open("db")
  _ = store.replace_log([:unmerged(entry("ann", 0, 0, record(1, "old")).change)])
  save_record(store, 0, 0, record(2, "new"))
  expect recover(store).recovery.rebuilt.is_empty()
  expect store.read_page(PageNumber(0)).get(0) == record(2, "new")
}

test "rebuilding one slot keeps a page's other records, and any that's newer than the log's" {
  store = Store.open("db")
  _ = store.replace_log([
    :unmerged(entry("ann", 0, 0, record(1, "old")).change),
    :unmerged(entry("ann", 0, 63, Record { version: 2 }).change),
    :sent(entry("bob", 0, 1, record(2, "never committed"))),
  ])
  var stored = Page.empty()
  stored.put(0, record(2, "new"))
  stored.put(1, record(1, "kept"))
  stored.put(63, record(1, "deleted since"))
  io.save("db/pages/0", stored.encode(PageNumber(0)))

  expect recover(store).recovery.rebuilt == [RebuiltPage { number: PageNumber(0), slots: [63] }]
  stored.put(63, Record { version: 2 })
  expect store.read_page(PageNumber(0)).records() == stored.records()
}

test "damage is refused, and not taken for an empty store" {
  store = Store.open("db")
  save_record(store, 0, 0, record(1, "x".repeat(3000)))
  expect recover(store) fails StoreError.missing_log

  _ = store.replace_log([:unmerged(entry("ann", 0, 1, record(1, "y".repeat(3000))).change)])
  expect recover(store) fails DamagedPage { number: PageNumber(0) }

  io.save("db/pages/0", "not a page")
  expect store.read_page(PageNumber(0)) fails DamagedPage { number: PageNumber(0) }

  io.save("db/log", "not a log")
  expect recover(store) fails StoreError.damaged_log

  _ = LogFile.replace(
    io.Folder.open_to_edit("db"),
    "log",
    salt: 1,
    payload: "a whole frame, but not a batch",
  )
  expect recover(store) fails StoreError.damaged_log
}

test "a log that needs a number past the highest is refused as damaged" {
  store = Store.open("db")
  lost = entry("ann", 0, 0, record(1, "lost"))
  _ = store.replace_log([:numbered(Int.max_value() - 1), :abandoned(lost)])
  expect recover(store).abandoned.in_order() == [transaction(Int.max_value(), [lost])]

  highest = each(Event.numbered(Int.max_value()), :listed(transaction(Int.max_value(), [lost])))
  _ = store.replace_log([highest, :abandoned(lost)])
  expect recover(store) fails StoreError.damaged_log
}

test "a commit that was never synced isn't half kept if the power fails during recovery" {
  {
    store = Store.open("db")
    var log = store.replace_log(
      [0, 1].map(number => Event.sent(entry("ann", u32(number), 0, record(1, "new"))))
    )
    synced_size = log.file.size
    log.append([:committed("ann")])
    unsync_log_from(synced_size)

    Disk.power_loss_after = each(0..25)
    _ = recover(store) catch io.Error { .. } {}
  }

  Disk.restart(each(0..10))
  store = Store.open("db")
  _ = recover(store)
  expect store.read_page(PageNumber(0)).get(0) == store.read_page(PageNumber(1)).get(0)
}

test "a page whose save was killed before its name was synced survives recovery and a power cut" {
  kept = record(1, "kept")
  {
    store = Store.open("db")
    _ = store.replace_log([:unmerged(entry("ann", 0, 0, kept).change)])

    var merged = Page.empty()
    merged.put(0, kept)
    io.save("db/pages/saving", merged.encode(PageNumber(0)))
    io.rename("db/pages/saving", "db/pages/0", durable: false)
    expect recover(store).recovery.rebuilt.is_empty()
  }

  Disk.restart(each(0..10))
  store = Store.open("db")
  _ = recover(store)
  expect store.read_page(PageNumber(0)).get(0) == kept
}

test "a torn commit is reported, and its drafts are abandoned" {
  store = Store.open("db")
  sent = entry("ann", 0, 0, record(1, "torn"))
  {
    var log = store.replace_log([:sent(sent)])
    log.append([:committed("ann")])
  }

  whole = io.read("db/log")
  io.save("db/log", whole[..whole.size - 1])
  expect recover(store).recovery
    == Recovery { rebuilt: [], abandoned: [transaction(1, [sent])], has_torn_end: true }
}
