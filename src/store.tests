import system { FakeDisk }
import ./page { Record }

with Fs, Disk, FileInfo, FileControl = FakeDisk.new()

pub fn save_record(store: Store, number: u32, slot: Slot, value: Record) {
  var stored = Page.empty()
  stored.put(slot, value)
  store.write_page(PageNumber(number), stored)
}

// Leaves the disk as a kill between the log's last write and its sync would.
pub fn unsync_log_from(synced_size: Size) {
  whole = io.read("db/log")
  io.save("db/log", whole[..synced_size])
  io.open_to_write("db/log").add(whole[synced_size..])
}

test "a store has one server at a time" {
  expect Store.open_to_read("db") fails StoreError.no_store
  _store = Store.open("db")
  expect Store.open("db") fails StoreError.in_use
  expect Store.open_to_read("db") fails StoreError.in_use
}

test "readers share a store, and keep a server out" {
  _ = Store.open("db")
  _readers = (Store.open_to_read("db"), Store.open_to_read("db"))
  expect Store.open("db") fails StoreError.in_use
}
