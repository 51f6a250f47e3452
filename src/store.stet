// A store's folder, and the files in it.
//
//     log       a checkpoint, and the events since
//     log.mark  how much of the log the pages rely on, which src/log_mark.stet explains
//     pages/N   the merged page N. A page that has no file is empty.
import io
import ./event_log { EventLog }
import ./history { Event }
import ./log_mark { SavedMark }
import ./page { Page, PageNumber, Slot, image_size }

pub type StoreError = no_store | in_use | missing_log | damaged_log

// Unlike a StoreError, this leaves the rest of the store readable.
pub data DamagedPage { number: PageNumber }

pub const log_name = "log"
pub const pages_folder = "pages"

// The folder stays open, so that it's still the one that was locked if its path comes to name
// another.
pub unique type Store { folder: io.Folder, lock: io.Lock }

// Opens a store for one server, and creates it if it's missing.
pub fn Store.open(path: Path) -> Store {
  folder = io.Folder.open_or_create(path)
  folder.make_folders(pages_folder)
  Store.locked(folder, is_shared: false)
}

pub fn Store.open_to_read(path: Path) -> Store {
  folder = io.Folder.open_to_read(path) catch io.Error { reason: :missing | :not_folder, .. } {
    fail StoreError.no_store
  }

  if not folder.exists(pages_folder) { fail StoreError.no_store }

  Store.locked(folder, is_shared: true)
}

fn Store.locked(take folder: io.Folder, is_shared: Bool) -> Store {
  lock = folder.lock(0s, is_shared) catch io.Error { reason: :busy, .. } { fail StoreError.in_use }
  Store { folder, lock }
}

fn page_path(number: PageNumber) -> Text { "{pages_folder}/{u32(number)}" }

pub fn Store.read_page(self, number: PageNumber) -> Page {
  // A page is only taken for empty if its file is missing.
  claim if succeeds {
    (any io.Folder.read(_, path, _) returned contents {
      path == page_path(number) and Page.decode(contents, number) == result
    }) or (io.Folder.read failed io.Error { reason: :missing, .. } and result == Page.empty())
  }

  image = @folder.read(page_path(number), max_bytes: image_size) catch problem {
    match problem.reason {
      :missing => return Page.empty()
      :too_large => fail DamagedPage { number }
      else => fail problem
    }
  }

  Page.decode(image, number) else fail DamagedPage { number }
}

// Saves a page that has just gained these slots' last commits, once the log's mark covers those.
pub fn Store.save_page(self, edit log: EventLog, number: PageNumber, merged: Page, gained: [Slot]) {
  claim if succeeds { Store.write_page returned _ }
  claim before Store.write_page(_, to, written) {
    to == number
      and written == merged
      and any EventLog.cover(_, _, covered, slots) returned _ {
        covered == number and slots == gained
      }
  }

  log.cover(@folder, number, gained)
  @write_page(number, merged)
}

// It replaces the whole file, so a page is never torn, and the log needn't hold its image.
fn Store.write_page(self, number: PageNumber, merged: Page) {
  claim if succeeds { io.Folder.save returned _ }
  claim before io.Folder.save(_, path, image, _, is_durable) {
    is_durable and path == page_path(number) and merged.has_image(image, number)
  }

  @folder.save(page_path(number), merged.encode(number))
}

pub fn Store.sync_pages(self) { @folder.sync(pages_folder) }

// Other names are skipped, since a killed save may leave its temporary file behind.
pub fn Store.stored_pages(self) -> List<PageNumber> {
  @folder.list_names(pages_folder).filter_map(name => PageNumber(try u32.of(try name.to_u64())))
}

// Returns none for a new store, which has no log yet.
pub fn Store.read_log(self) -> List<u8>? {
  @folder.read(log_name) catch io.Error { reason: :missing, .. } {
    if not @stored_pages().is_empty() { fail StoreError.missing_log }
    return none
  }
}

pub fn Store.replace_log(self, take events: List<Event>) -> EventLog {
  claim if succeeds { result.events == old events }

  EventLog.replace(@folder, log_name, events)
}

pub fn Store.read_mark(self) -> SavedMark { log_mark.read_mark(@folder) }

// A disk that can't be written may refuse a sync, but then it has nothing to lose.
pub fn Store.sync_log(self) {
  {
    @folder.sync(log_name)
    @folder.sync()
  } catch io.Error { reason: :read_only | :unsupported | :invalid, .. } {}
}
