// The page server. Each request changes copies of its pages, writes to the disk, and only then
// keeps the copies, so a refused request changes nothing. After a failure of the disk, restart it.
import ./event_log { EventLog }
import ./history { Address, Edit, Entry, Event }
import ./log_file { LogFile }
import ./page { Image, Page, PageNumber, Record, Slot }
import ./shared_page { ClientName, SharedPage, Verdict }
import ./store { RebuiltPage, Recovered, Recovery, Store }

pub type DamagedCopy {}

// `active` has only the pages that differ from their files, by a claim, a grant or a commit that
// isn't merged. `transactions` has the pages on which each client holds a claim or a grant.
pub unique type Server {
  files: Store,
  log: EventLog,
  min_bytes_between_checkpoints: Size,
  pub readonly abandoned: List<Entry>,
  active: Map<PageNumber, SharedPage> = Map(),
  transactions: Map<ClientName, Set<PageNumber>> = Map(),
}

pub fn Server.start(
  folder: Path,
  min_bytes_between_checkpoints: Size = 1 << 20,
) -> (Server, Recovery) {
  files = Store.open(folder)
  Recovered { log, abandoned, recovery } = take files.recover()
  (Server { files, log, min_bytes_between_checkpoints, abandoned }, recovery)
}

// Forgets everything that isn't on the disk, as a kill would, and starts again.
pub fn Server.restart(edit self) -> Recovery {
  @active.clear()
  @transactions.clear()
  Recovered { log, abandoned, recovery } = take @files.recover()
  (@log, @abandoned) = (log, abandoned)
  recovery
}

pub fn Server.page(self, number: PageNumber) -> SharedPage {
  @active.get(number) else SharedPage.new(@files.read_page(number))
}

pub fn Server.fetch(self, number: PageNumber) -> Image {
  @page(number).committed_page().encode(number)
}

pub fn Server.claim_record(edit self, client: Str, address: Address) -> Record {
  var shared = @page(address.page)
  record = shared.claim_record(client, address.slot)
  @transactions.get_or_insert(client, Set()).add(address.page)
  @keep(address.page, shared)
  record
}

pub fn Server.grant(edit self, client: Str, number: PageNumber, count: Size) {
  var shared = @page(number)
  shared.grant(client, count)
  @transactions.get_or_insert(client, Set()).add(number)
  @keep(number, shared)
}

// Logs all of a client's entries, or none if one is refused.
pub fn Server.receive(edit self, client: Str, edits: [Edit]) {
  var changed = Map<PageNumber, SharedPage>()
  for change in edits {
    number = change.address.page
    edit shared = changed.get_or_insert_by(number, () => @page(number))
    shared.accept_entry(client, change.address.slot, change.record)
  }

  @write(edits.map(change => Event.sent(Entry { client, change })))
  for (number, shared) in changed.into_list() { @keep(number, shared) }
}

// One event commits the client's entries on every page. No page is written until a copy comes back.
pub fn Server.commit(edit self, client: Str) {
  claim if succeeds { LogFile.append returned _ }
  claim before SharedPage.commit(_, _) { LogFile.append returned _ }

  @write([:committed(client)])
  @end_transaction(client, (edit shared) => shared.commit(client))
}

pub fn Server.abort(edit self, client: Str) {
  @write([:released(client)])
  @end_transaction(client, (edit shared) => shared.release(client))
}

pub fn Server.merge(edit self, number: PageNumber, image: [u8]) -> List<(Slot, Verdict)> {
  returned = Page.decode(image, number) else fail DamagedCopy {}
  var shared = @page(number)
  verdicts = shared.merge(returned)
  if verdicts.any(((_, verdict)) => verdict is :merged) {
    @files.save_page(number, shared.merged_page())
    @keep(number, shared)
  }

  verdicts
}

// Abandons a killed client's drafts. Its copies are gone, and the server doesn't know who else has
// its commits, so every page that's waiting for a copy is rebuilt from the log's entries.
pub fn Server.recover_client(edit self, client: Str) -> Recovery {
  abandoned = @drafts(client)
  @write(abandoned.map(entry => Event.abandoned(entry)) + [Event.released(client)])
  @abandoned.extend(abandoned)
  @end_transaction(client, (edit shared) => shared.release(client))

  var rebuilt = List<RebuiltPage>()
  waiting = @active.filter_map((number, shared) => if shared.is_merged() { none } else { number })
  for number in waiting.sorted() {
    var shared = @page(number)
    slots = shared.rebuild()
    @files.save_page(number, shared.merged_page())
    @keep(number, shared)
    rebuilt.push(RebuiltPage { number, slots })
  }

  Recovery { rebuilt, abandoned }
}

// Replaces the log with one that has only what the pages' files lack.
pub fn Server.checkpoint(edit self) {
  var events = @abandoned.map(entry => Event.abandoned(entry))
  for number, shared in @active {
    for slot, state in shared.slots {
      if state.committed != state.merged {
        events.push(:unmerged(Edit {
          address: Address { page: number, slot },
          record: state.committed,
        }))
      }
    }
  }

  for client, _ in @transactions {
    events.append(@drafts(client).map(entry => Event.sent(entry)))
  }

  @log = @files.replace_log(events)
}

// The log has to double between checkpoints, so that carrying much over doesn't make them frequent.
fn Server.is_checkpoint_due(self) -> Bool {
  file = @log.file
  file.size - file.first_size >= max(file.first_size, @min_bytes_between_checkpoints)
}

fn Server.write(edit self, take events: List<Event>) {
  claim if succeeds { LogFile.append returned _ }

  // A checkpoint is made from memory, which doesn't have these events yet, so it would erase them.
  claim before LogFile.replace(_, _) { LogFile.append never called }

  if @is_checkpoint_due() { @checkpoint() }

  @log.append(events)
}

fn Server.keep(edit self, number: PageNumber, take shared: SharedPage) {
  if shared.is_idle() { @active.swap_remove(number) } else { @active[number] = shared }
}

fn Server.end_transaction(edit self, client: Str, finish: fn(edit SharedPage)) {
  numbers = @transactions.swap_remove(client) else return
  for number in numbers {
    var shared = @active.swap_remove(number) else panic("a claim or a grant keeps its page active")
    finish(edit shared)
    @keep(number, shared)
  }
}

// Returns the client's last entry for each record, in the order of their addresses.
fn Server.drafts(self, client: Str) -> List<Entry> {
  numbers = @transactions.get(client) else return []
  var entries = List<Entry>()
  for number in numbers.keys().sorted() {
    for slot, state in @active[number].slots {
      if state.holder == client and state.draft is some(record) {
        entries.push(Entry {
          client,
          change: Edit { address: Address { page: number, slot }, record },
        })
      }
    }
  }

  entries
}
