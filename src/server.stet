// The page server. Each request changes copies of its pages, writes to the disk, and only then
// keeps the copies, so a refused request changes nothing. After a failure of the disk, restart it.
import ./abandoned_list { AbandonedList, Transaction, TransactionNumber }
import ./active_pages { ActivePages, Pages, stands_for }
import ./event_log { EventLog }
import ./history {
  Address, Edit, Entry, Event, carry_over, committed_in, last_edit, lists, draft_in,
  sending_only_drafts, unlisting_only_removes,
}
import ./log_file { LogFile }
import ./numeral { Numeral }
import ./page { Image, Page, PageNumber, Record, Slot, capacity }
import ./recovery { RebuiltPage, Recovered, Recovery, recover }
import ./refusal { Refusal }
import ./shared_page { ClientName, SharedPage, Verdict, slots_with }
import ./store { Store }

pub type DamagedCopy {}

// `redoing` has the abandoned transactions that each client's open transaction has taken in.
pub unique type Server {
  files: Store,
  log: EventLog,
  min_bytes_between_checkpoints: Size,
  pub readonly abandoned: AbandonedList,
  pub readonly active: ActivePages = ActivePages.new(),
  redoing: Map<ClientName, Set<TransactionNumber>> = Map(),
}
  // Every request leaves the log in step with memory, even if it made a checkpoint.
  claim every method except [write, restart] {
    if (old self).is_logged() { @is_logged() }
  }

  // A commit stays in memory, and so in the log, until it's saved in its page or is replaced.
  claim every method except [commit, restart] { @has_kept_or_saved(old @active) }

  // No request but a commit makes the log commit a record.
  claim every method except [commit, write, restart] {
    if (old self).is_logged() { commits_no_more(@log.events, old @log.events) }
  }

  // A draft lasts until its own client replaces it or ends its transaction.
  claim every method except [receive, commit, abort, recover_client, abandon, restart] {
    @active.keeps_drafts(old @active, none)
  }

  // A client's claims and grants last until it gives them up, or it or the server is killed.
  claim every method except [release_record, commit, abort, recover_client, abandon, restart] {
    @active.keeps_all_promises(old @active)
  }

  // An abandoned transaction stays listed, whole, until it's dismissed or its redo is committed.
  claim every method except [commit, dismiss, restart] {
    every number, listed in old @abandoned.transactions {
      @abandoned.transactions.get(number) == listed
    }
  }

  claim every method except [restart] { @abandoned.reuses_no_number(old @abandoned) }

  // A redo lasts until its client's transaction ends.
  claim every method except [note_redo, commit, abort, recover_client, abandon, restart] {
    identical(@redoing, old @redoing)
  }

spec fn Server.is_redoing(self, client: Str, number: TransactionNumber) -> Bool {
  @redoing.get(client) is some(numbers) and numbers.has(number)
}

pub spec fn Server.is_repeated_redo(self, client: Str, named: Numeral) -> Bool {
  named.to_int() is some(number) and number >= 0 and @is_redoing(client, number)
}

pub spec fn Server.has_same_redos(self, before: Server) -> Bool {
  identical(@redoing, before.redoing)
}

pub spec fn Server.has_added_redo(
  self,
  before: Server,
  client: Str,
  added: TransactionNumber,
) -> Bool {
  every name: ClientName {
    every number: TransactionNumber {
      @is_redoing(name, number)
        == (before.is_redoing(name, number) or (name == client and number == added))
    }
  }
}

spec fn Server.has_ended_redos(self, before: Server, client: Str) -> Bool {
  every name: ClientName {
    @redoing.get(name) == if name == client { none } else { before.redoing.get(name) }
  }
}

// Recovery from this log would find every commit that isn't merged, and would abandon just the
// edits that are abandoned already and the drafts.
spec fn Server.is_logged_in(self, log: [Event]) -> Bool {
  lists(log, @abandoned)
    and (every address: Address {
      if @active.unmerged(address) is some(record) { committed_in(log, address) == record }
    })
    and every client: ClientName {
      every address: Address {
        draft_in(log, client, address) == @active.draft_of(client, address)
      }
    }
}

pub spec fn Server.is_logged(self) -> Bool { @is_logged_in(@log.events) }

pub spec fn Server.committed(self, address: Address) -> Record? {
  committed_in(@log.events, address)
}

spec fn commits_no_more(log: [Event], before: [Event]) -> Bool {
  every address: Address {
    if committed_in(log, address) is some(record) { committed_in(before, address) == record }
  }
}

spec fn Server.has_kept_or_saved(self, before: ActivePages) -> Bool {
  every address: Address {
    if before.unmerged(address) is some(record) {
      @active.unmerged(address) == record
        or any Store.save_page(_, _, number, saved, _) returned _ {
          number == address.page and saved.get(address.slot) == record
        }
    }
  }
}

// Each slot is as it was merged before, or else has its committed record, which is newer.
spec fn only_gains_commits(saved: Page, before: SharedPage) -> Bool {
  every slot: Slot {
    saved.get(slot) == before.slots[slot].merged
      or (saved.get(slot) == before.slots[slot].committed
        and saved.get(slot).version > before.slots[slot].merged.version)
  }
}

pub fn Server.start(
  folder: Path,
  min_bytes_between_checkpoints: Size = 1 << 20,
) -> (Server, Recovery) {
  claim if succeeds { result.0.is_logged() }

  files = Store.open(folder)
  Recovered { log, abandoned, recovery } = take recover(files)
  (Server { files, log, min_bytes_between_checkpoints, abandoned }, recovery)
}

// Forgets everything that isn't on the disk, as a kill would, and starts again.
pub fn Server.restart(edit self) -> Recovery {
  claim if succeeds { @is_logged() }
  claim @redoing.is_empty()

  @active = ActivePages.new()
  @redoing.clear()
  Recovered { log, abandoned, recovery } = take recover(@files)
  (@log, @abandoned) = (log, abandoned)
  recovery
}

pub fn Server.page(self, number: PageNumber) -> SharedPage {
  claim if succeeds { stands_for(@active.pages.get(number), result) }
  claim if succeeds and not @active.pages.has(number) {
    last Store.read_page(number: number) returned stored
      and every slot: Slot { result.slots[slot].merged == stored.get(slot) }
  }

  @active.pages.get(number) else SharedPage.new(@files.read_page(number))
}

pub fn Server.fetch(self, number: PageNumber) -> Image {
  // The copy has each claimed record as its holder got it, and room for anyone's grant.
  claim if succeeds {
    Page.decode(result, number) is some(fresh) and @is_fresh_copy(fresh, number)
  }

  @page(number).committed_page().encode(number)
}

pub spec fn Server.is_fresh_copy(self, fresh: Page, number: PageNumber) -> Bool {
  every name: ClientName {
    fresh.used_bytes() + @active.granted(name, number) <= capacity and every slot: Slot {
      if @active.claimed_by(name, Address { page: number, slot }) is some(record) {
        fresh.get(slot) == record
      }
    }
  }
}

pub fn Server.claim_record(edit self, client: Str, address: Address) -> Record {
  claim if succeeds { @active.claimed_by(client, address) == result }

  var shared = @page(address.page)
  record = shared.claim_record(client, address.slot)
  @active.keep_for(client, address.page, shared)
  record
}

// Claims are only in memory, and this one has no entry in the log, so nothing is written.
pub fn Server.release_record(edit self, client: Str, address: Address) {
  claim if succeeds {
    @active.has_ended_one_claim(old @active, client, address)
  } else {
    identical(@active, old @active)
  }

  claim if (old @active).claimed_by(client, address) is not none {
    succeeds == ((old @active).draft_of(client, address) is none)
  }

  // It changes no committed record, in memory or on the disk.
  claim every other: Address { @active.unmerged(other) == (old @active).unmerged(other) }
  claim never uses files except [files.read]

  var shared = @page(address.page)
  shared.release_record(client, address.slot)
  @active.keep_released(client, address.page, shared)
}

pub fn Server.grant(edit self, client: Str, number: PageNumber, count: Size) {
  claim if succeeds {
    @active.granted(client, number) == (old @active).granted(client, number) + count
  }

  var shared = @page(number)
  shared.grant(client, count)
  @active.keep_for(client, number, shared)
}

// Logs all of a client's entries, or none if one is refused.
pub fn Server.receive(edit self, client: Str, edits: [Edit]) {
  claim if succeeds {
    every address: Address {
      @active.draft_of(client, address)
        == (last_edit(edits, address) else (old @active).draft_of(client, address))
    }
  }

  claim @active.keeps_drafts(old @active, client)

  changed = @accept_entries(client, edits)
  @write(edits.map(change => Event.sent(Entry { client, change })))
  spec events = edits.map(change => Event.sent(Entry { client, change }))
  proof sending_only_drafts(@log_before(events), events, client, edits)
  @active.keep_all(changed)
}

// Returns copies of the pages that the edits are on, with the edits as their drafts.
fn Server.accept_entries(self, client: Str, edits: [Edit]) -> Pages {
  claim if succeeds { @has_accepted(result, client, edits) }
  claim if succeeds {
    every number, shared in result { @active.has_same_promises(number, shared) }
  }

  var changed: Pages = Map()
  for at, change in edits {
    invariant @has_accepted(changed, client, edits[..at])
    invariant every number, shared in changed { @active.has_same_promises(number, shared) }

    number = change.address.page
    edit shared = changed.get_or_insert_by(number, () => @page(number))
    shared.accept_entry(client, change.address.slot, change.record)
  }

  changed
}

// Fails if the client's open transaction has already taken in this one.
pub fn Server.refuse_repeated_redo(self, client: Str, named: Numeral) {
  claim if @is_repeated_redo(client, named) { fails Refusal.already_redone(_, _) } else { succeeds }

  number = named.to_int() else return
  if @redoing.get(client) is some(numbers) and numbers.has(number) {
    fail Refusal.already_redone(client, number)
  }
}

// The client has made all of this transaction's edits its own.
pub fn Server.note_redo(edit self, client: Str, number: TransactionNumber) {
  claim @has_added_redo(old self, client, number)

  @redoing.get_or_insert(client, Set()).add(number)
}

// One event commits the client's drafts on every page. No page is written until a copy comes back.
// The same frame takes the transactions that it redid off the list. Returns those, lowest first.
pub fn Server.commit(edit self, client: Str) -> List<TransactionNumber> {
  claim if succeeds { LogFile.append returned _ }
  claim before SharedPage.commit(_, _) { LogFile.append returned _ }

  // The same single write takes just the transactions that the client redid off the list.
  claim LogFile.append.calls.size <= 1
  claim if succeeds {
    @abandoned.is_without(old @abandoned, result)
      and @has_ended_redos(old self, client)
      and every number: TransactionNumber {
        result.has(number) == (old self).is_redoing(client, number)
      }
  } else {
    identical(@abandoned, old @abandoned)
  }

  // Once this returns, the log commits every draft of the client's.
  claim if (old self).is_logged() and succeeds {
    every address: Address {
      if (old @active).draft_of(client, address) is some(draft) {
        committed_in(@log.events, address) == draft and @active.unmerged(address) == draft
      } else {
        @active.unmerged(address) == (old @active).unmerged(address)
      }
    }
  }

  claim @active.keeps_promises_to_others(old @active, client)
  claim @active.keeps_drafts(old @active, client)
  claim if fails { identical(@active, old @active) }

  redone = (@redoing.get(client) else Set()).keys().sorted()
  @write(redone.map(number => Event.unlisted(number)) + [Event.committed(client)])
  spec unlisted = redone.map(number => Event.unlisted(number))
  proof unlisting_only_removes(@log_before(unlisted + [Event.committed(client)]), unlisted, redone)
  @abandoned.remove(redone)
  @redoing.swap_remove(client)
  @active.end_transaction(client, :commit)
  redone
}

pub fn Server.abort(edit self, client: Str) {
  claim if succeeds { @has_ended_redos(old self, client) }
  claim if succeeds {
    every address: Address { @active.draft_of(client, address) is none }
  }

  claim @active.keeps_promises_to_others(old @active, client)
  claim @active.keeps_drafts(old @active, client)
  claim if fails { identical(@active, old @active) }

  @write([:aborted(client)])
  @redoing.swap_remove(client)
  @active.end_transaction(client, :abort)
}

pub fn Server.dismiss(edit self, named: Numeral) {
  claim if succeeds {
    (old @abandoned).find(named) returns listed
      and @abandoned.is_without(old @abandoned, [listed.number])
      and every client: ClientName { not @is_redoing(client, listed.number) }
  } else {
    identical(@abandoned, old @abandoned)
  }

  claim identical(@active, old @active)

  number = @abandoned.find(named).number
  for client, numbers in @redoing {
    if numbers.has(number) { fail Refusal.being_redone(client, number) }
  }

  @write([:unlisted(number)])
  @abandoned.remove([number])
}

pub fn Server.merge(edit self, number: PageNumber, image: [u8]) -> List<(Slot, Verdict)> {
  @merge_page(number, Page.decode(image, number) else fail DamagedCopy {})
}

// This is the only request that saves a page.
fn Server.merge_page(edit self, number: PageNumber, returned: Page) -> List<(Slot, Verdict)> {
  claim before Store.save_page(_, _, to, saved, _) {
    last Server.page(number: to) returned found and only_gains_commits(saved, found)
  }

  // The log's mark is moved for every slot that changes.
  claim before Store.save_page(_, _, to, saved, gained) {
    last Server.page(number: to) returned found and every slot: Slot {
      gained.has(slot) or saved.get(slot) == found.slots[slot].merged
    }
  }

  // No commit that the copy has is left waiting.
  claim if succeeds {
    every slot: Slot {
      @active.unmerged(Address { page: number, slot }) != returned.get(slot)
    }
  }

  var shared = @page(number)
  verdicts = shared.merge(returned)
  slots = slots_with(verdicts, :merged)
  if not slots.is_empty() {
    @files.save_page(edit @log, number, shared.merged_page(), gained: slots)
    @active.keep(number, shared)
  }

  verdicts
}

// Abandons a killed client's drafts. Its copies are gone, and the server doesn't know who else has
// its commits, so every page that's waiting for a copy is rebuilt from the log's entries.
pub fn Server.recover_client(edit self, client: Str) -> Recovery {
  claim if succeeds {
    every address: Address { @active.draft_of(client, address) is none }
  }

  claim if succeeds { @has_listed_drafts(old self, client, result.abandoned) }
  claim if succeeds { @has_ended_redos(old self, client) }
  claim @active.keeps_promises_to_others(old @active, client)
  claim @active.keeps_drafts(old @active, client)

  abandoned = @abandon(client)
  Recovery { rebuilt: @rebuild_waiting_pages(), abandoned }
}

// The client's drafts, if it had any, are now one transaction that's listed under the next number.
spec fn Server.has_listed_drafts(self, before: Server, client: Str, added: [Transaction]) -> Bool {
  added.size <= 1
    and @abandoned.last_number == before.abandoned.last_number + added.size
    and (every listed in added {
      listed.client == client and @abandoned.transactions.get(@abandoned.last_number) == listed
    })
    and every change: Edit {
      (any listed in added { listed.edits.has(change) })
        == (before.active.draft_of(client, change.address) == change.record)
    }
}

fn Server.abandon(edit self, client: Str) -> List<Transaction> {
  claim if succeeds { @has_listed_drafts(old self, client, result) }

  drafts = @active.drafts(client)
  edits = drafts.map(entry => entry.change)
  prove every change: Edit { edits.has(change) == drafts.has(Entry { client, change }) }

  if edits.is_empty() {
    @abort(client)
    return []
  }

  listed = Transaction { number: @abandoned.last_number + 1, client, edits }
  @write([:listed(listed), :aborted(client)])
  @abandoned.add(listed)
  @redoing.swap_remove(client)
  @active.end_transaction(client, :abort)
  [listed]
}

fn Server.rebuild_waiting_pages(edit self) -> List<RebuiltPage> {
  var rebuilt = List<RebuiltPage>()
  for number in @active.waiting() { rebuilt.push(@rebuild(number)) }

  rebuilt
}

// To rebuild a page is to merge a copy that has all of its committed records.
fn Server.rebuild(edit self, number: PageNumber) -> RebuiltPage {
  claim if succeeds {
    every slot: Slot { @active.unmerged(Address { page: number, slot }) is none }
  }

  verdicts = @merge_page(number, @active.pages[number].committed_page())
  RebuiltPage { number, slots: slots_with(verdicts, :merged) }
}

// Replaces the log with one that has only what the pages' files lack.
pub fn Server.checkpoint(edit self) {
  claim if succeeds { @is_logged() } else { @log.events == old @log.events }
  claim if succeeds {
    every address: Address {
      committed_in(@log.events, address) == @active.unmerged(address)
    }
  }

  (unmerged, drafts) = (@active.unmerged_edits(), @active.all_drafts())
  prove every address: Address {
    if @active.unmerged(address) is some(record) { unmerged.has(Edit { address, record }) }
  }

  prove every client: ClientName {
    every address: Address {
      if @active.draft_of(client, address) is some(record) {
        drafts.has(Entry { client, change: Edit { address, record } })
      }
    }
  }

  @log = @files.replace_log(carry_over(@abandoned, unmerged, drafts))
}

// The log has to double between checkpoints, so that carrying much over doesn't make them frequent.
fn Server.is_checkpoint_due(self) -> Bool {
  file = @log.file
  file.size - file.first_size >= max(file.first_size, @min_bytes_between_checkpoints)
}

fn Server.write(edit self, take events: List<Event>) {
  claim if succeeds { LogFile.append returned _ }

  // The log ends with the events, and what comes before them is still in step with memory.
  claim if (old self).is_logged() {
    if succeeds {
      @log.events == @log_before(old events) + old events and @is_logged_in(@log_before(old events))
    } else {
      @is_logged()
    }
  }

  claim if (old self).is_logged() {
    commits_no_more(if succeeds { @log_before(old events) } else { @log.events }, old @log.events)
  }

  // A checkpoint is made from memory, which doesn't have these events yet, so it would erase them.
  claim before LogFile.replace(_, _) { LogFile.append never called }

  if @is_checkpoint_due() { @checkpoint() }

  @log.append(events)
}

spec fn Server.log_before(self, last: [Event]) -> [Event] {
  @log.events[..max(@log.events.size - last.size, 0)]
}

// The changed pages differ from the active ones only by having the edits as the client's drafts.
spec fn Server.has_accepted(self, changed: Pages, client: Str, edits: [Edit]) -> Bool {
  (every number, shared in changed { @active.has_same_users(number, shared) })
    and every address: Address {
      if changed.get(address.page) is some(shared) {
        shared.slots[address.slot].unmerged() == @active.unmerged(address)
          and every name: ClientName {
            shared.slots[address.slot].draft_of(name)
              == if name == client {
                last_edit(edits, address) else @active.draft_of(name, address)
              } else {
                @active.draft_of(name, address)
              }
          }
      } else {
        last_edit(edits, address) is none
      }
    }
}
