// A store's folder, and how it's recovered.
//
//     log      a checkpoint, and the events since
//     pages/N  the merged page N. A page that has no file is empty.
import bytes
import io
import ./history { Batch, Edit, Entry, Event, History }
import ./log_file { LogFile }
import ./page { Page, PageNumber, Record, Slot, capacity }

pub type StoreError = no_store | in_use | missing_log | damaged_log | damaged_page(PageNumber)

pub unique type Store { folder: Path, lock: io.Lock }

// Opens a store for one server, and creates it if it's missing.
pub fn Store.open(folder: Path) -> Store {
  io.make_folders("{folder}/pages")
  Store.locked(folder, is_shared: false)
}

pub fn Store.open_to_read(folder: Path) -> Store {
  if not io.exists("{folder}/pages") { fail StoreError.no_store }

  Store.locked(folder, is_shared: true)
}

fn Store.locked(folder: Path, is_shared: Bool) -> Store {
  lock = io.lock("{folder}/", 0s, is_shared) catch io.Error { reason: :busy, .. } {
    fail StoreError.in_use
  }

  Store { folder, lock }
}

fn Store.page_path(self, number: PageNumber) -> Path { "{@folder}/pages/{u32(number)}" }

pub fn Store.read_page(self, number: PageNumber) -> Page {
  image = io.read(@page_path(number)) catch io.Error { reason: :missing, .. } {
    return Page.empty()
  }

  Page.decode(image, number) else fail StoreError.damaged_page(number)
}

// A save replaces the whole file, so a page is never torn, and the log needn't hold its image.
pub fn Store.save_page(self, number: PageNumber, merged: Page) {
  io.save(@page_path(number), merged.encode(number))
}

// Other names are skipped, since a killed save may leave its temporary file behind.
fn Store.stored_pages(self) -> List<PageNumber> {
  io.list_names("{@folder}/pages").filter_map(name => PageNumber(try u32.of(try name.to_u64())))
}

pub fn Store.replace_log(self, take events: List<Event>) -> LogFile {
  LogFile.replace("{@folder}/log", bytes.encode(Batch { events }))
}

// What the log says, once everything that it left unfinished is abandoned.
data Findings {
  committed: Map<PageNumber, List<Edit>> = Map(),
  abandoned_earlier: List<Entry> = [],
  abandoned_now: List<Entry> = [],
  has_torn_end: Bool = false,
}

fn Store.read_log(self) -> Findings {
  log = io.read("{@folder}/log") catch io.Error { reason: :missing, .. } {
    if not @stored_pages().is_empty() { fail StoreError.missing_log }
    return Findings {}
  }

  contents = log_file.parse(log) else fail StoreError.damaged_log
  var replayed = History.new()
  for payload in contents.payloads {
    batch = bytes.try_decode<Batch>(payload) else fail StoreError.damaged_log
    for event in batch.events { replayed.apply(event) }
  }

  edits = replayed.committed.map((address, record) => Edit { address, record })
  Findings {
    committed: edits.sorted_by(change => change.address).group_by(change => change.address.page),
    abandoned_earlier: replayed.abandoned,
    abandoned_now: replayed.unfinished(),
    has_torn_end: contents.has_torn_end,
  }
}

// Reads a page, and redoes the edits that it lacks. Returns their slots too.
fn Store.redo(self, number: PageNumber, edits: [Edit]) -> (Page, List<Slot>) {
  var records = @read_page(number).records(), redone = List<Slot>()
  for change in edits {
    slot = change.address.slot
    if change.record.version > records[slot].version {
      records[slot] = change.record
      redone.push(slot)
    }
  }

  // The grants made sure that they fit, unless the page and the log don't belong together.
  if records.sum(record => Int(record.size())) > capacity { fail StoreError.damaged_page(number) }

  (Page.of(records), redone)
}

pub data RebuiltPage { number: PageNumber, slots: List<Slot> }

// What had to be done after a kill.
pub data Recovery { rebuilt: List<RebuiltPage>, abandoned: List<Entry>, has_torn_end: Bool = false }

// `abandoned` has every edit that was ever abandoned in this store.
pub data Recovered { log: LogFile, abandoned: List<Entry>, recovery: Recovery }

// Brings every page up to its last commit, and starts a new log. It's safe to kill at any point.
pub fn Store.recover(self) -> Recovered {
  findings = @read_log()
  abandoned = findings.abandoned_earlier + findings.abandoned_now
  kept = abandoned.map(entry => Event.abandoned(entry))

  // The last commit may be readable without being synced. If one of its pages were saved and the
  // power then failed, half of it would remain. So the log is made durable first.
  if not findings.committed.is_empty() {
    unmerged = findings.committed.values().flatten().map(change => Event.unmerged(change))
    _ = @replace_log(kept + unmerged)
  }

  var rebuilt = List<RebuiltPage>()
  for number, edits in findings.committed {
    (redone, slots) = @redo(number, edits)
    if slots.is_empty() { continue }

    @save_page(number, redone)
    rebuilt.push(RebuiltPage { number, slots })
  }

  // A page that needed nothing may have been renamed into place by a save that was then killed.
  io.sync("{@folder}/pages")

  Recovered {
    log: @replace_log(kept),
    abandoned,
    recovery: Recovery {
      rebuilt,
      abandoned: findings.abandoned_now,
      has_torn_end: findings.has_torn_end,
    },
  }
}

// Visits the pages in order, as recovery would leave them, and changes no file.
pub fn Store.each_page<E>(self, visit: fn(PageNumber, Page) fails E | StoreError | io.Error) {
  committed = @read_log().committed
  var numbers = @stored_pages() + committed.keys()
  numbers.sort()
  numbers.dedup()
  for number in numbers {
    visit(number, @redo(number, committed.get(number) else []).0)
  }
}

// Returns the edits that recovery would list, oldest first, and changes no file.
pub fn Store.abandoned_edits(self) -> List<Entry> {
  findings = @read_log()
  findings.abandoned_earlier + findings.abandoned_now
}
