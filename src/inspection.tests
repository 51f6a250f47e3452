import file_details
import system { FakeDisk }
import ./event_log { EventLog }
import ./page { Record }
import ./recovery { recover }
import ./store { save_record, unsync_log_from }
import ./tests/helpers/samples { entry, record, transaction }

with Fs, Disk, FileInfo, FileControl = FakeDisk.new()

test "pages are visited in order, whether they're in a file or only in the log" {
  store = Store.open("db")
  _ = store.replace_log([:unmerged(entry("ann", 9, 0, record(1, "logged")).change)])
  save_record(store, 10, 0, record(1, "saved"))

  var seen = List<(u32, Record)>()
  expect committed_pages(store)
    .each_page((number, found) => seen.push((u32(number), found.get(0))))
    .is_empty()
  expect seen == [(u32(9), record(1, "logged")), (u32(10), record(1, "saved"))]
}

// Ann's entry isn't durable. If it were lost, Bob's would take its number.
test "the numbers that are read from a killed store outlast a power cut" {
  (from_ann, from_bob) = (entry("ann", 0, 0, record(1, "a")), entry("bob", 0, 1, record(1, "b")))
  {
    store = Store.open("db")
    var log = store.replace_log([:sent(from_bob)])
    synced_size = log.file.size
    log.append([:sent(from_ann)])
    unsync_log_from(synced_size)

    // The next recovery may be killed too, before it has synced its new log's name.
    if each(false, true) {
      _ = EventLog.replace(
        io.Folder.open_to_edit("db"),
        "saving",
        Findings.read(store, :stop).carry_over(),
      )
      io.rename("db/saving", "db/log", durable: false)
    }
  }

  shown = abandoned_edits(Store.open_to_read("db")).list
  expect shown.in_order() == [transaction(1, [from_ann]), transaction(2, [from_bob])]

  Disk.restart(each(0..10))
  expect recover(Store.open("db")).abandoned == shown
}

test "the list can be read from a disk that can't be written" {
  lost = entry("ann", 0, 0, record(1, "lost"))
  _ = Store.open("db").replace_log([:sent(lost)])
  file_details.chmod("db/log", 0x124)  // r--r--r--
  if each(false, true) {
    Disk.sync.answer_next(:failed(each(:read_only, :unsupported, :invalid)))
  }

  expect abandoned_edits(Store.open_to_read("db")).list.in_order() == [transaction(1, [lost])]
}

test "the last page is found by its file, and a killed save's leftover is skipped" {
  store = Store.open("db")
  _ = recover(store)
  save_record(store, u32.max_value(), 0, record(1, "last"))
  io.save("db/pages/.0.saving~", "part of a page")

  var seen = List<u32>()
  expect committed_pages(store).each_page((number, _) => seen.push(u32(number))).is_empty()
  expect seen == [u32.max_value()]
}

test "a page that its commits don't fit in is left out, and the next is still visited" {
  store = Store.open("db")
  _ = store.replace_log([:unmerged(entry("ann", 0, 1, record(1, "y".repeat(3000))).change)])
  save_record(store, 0, 0, record(1, "x".repeat(3000)))
  save_record(store, 1, 0, record(1, "whole"))

  var seen = List<u32>()
  expect committed_pages(store).each_page((number, _) => seen.push(u32(number)))
      is [:damaged(left_out)]
    and left_out == PageNumber(0)
  expect seen == [1]
}
