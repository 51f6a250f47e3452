// What a store's log says. Recovery, `show` and `abandoned` all learn that from `Findings.read`.
import io
import ./abandoned_list { AbandonedList, Transaction, TransactionNumber }
import ./event_log
import ./history {
  Address, Edit, Event, History, are_drafts_in, carry_over, committed_in, last_number_in, listed_in,
  lists,
}
import ./log_mark { has_lost_marked_commit, has_lost_unmarked_commit }
import ./page { Page, PageNumber, Slot, capacity }
import ./store { DamagedPage, Store, StoreError, log_name }

// The drafts that the log left count as abandoned. They're `abandoned_now`, with which the whole
// list, `abandoned`, ends.
pub type Findings {
  pub readonly committed: Map<PageNumber, List<Edit>>,
  pub readonly abandoned: AbandonedList,
  pub readonly abandoned_now: List<Transaction>,
  pub readonly has_torn_end: Bool,
  pub readonly log: ProofOnly<List<Event>>,
}
  claim every number: PageNumber {
    are_committed_on(@log, number, @committed.get(number) else [])
  }
  claim are_drafts_in(@log, @abandoned_now) and extends_list(@abandoned, @log, @abandoned_now)

// The list has what the log lists, under the same numbers, and then the transactions that are
// added.
pub spec fn extends_list(abandoned: AbandonedList, log: [Event], added: [Transaction]) -> Bool {
  given = last_number_in(log)
  abandoned.last_number == given + added.size and every number: TransactionNumber {
    abandoned.transactions.get(number)
      == if given < number <= given + added.size {
        some(added[number - given - 1])
      } else {
        listed_in(log, number)
      }
  }
}

// The edits are just those that the log last committed on the page.
spec fn are_committed_on(log: [Event], number: PageNumber, edits: [Edit]) -> Bool {
  every change: Edit {
    edits.has(change)
      == (change.address.page == number and committed_in(log, change.address) == change.record)
  }
}

// What to do if a draft's page is damaged, or its file can't be read.
pub type OnBadPage = stop | skip

// Reads the log, and refuses it if it has lost a commit of which a page has any part.
pub fn Findings.read(files: Store, on_bad_page: OnBadPage) -> Findings {
  claim if succeeds {
    (any io.Folder.read(_, path, _) returned contents {
      path == log_name
        and event_log.replay(contents) is some(whole)
        and result.log == whole.replayed.log
    }) or io.Folder.read(path: log_name) failed io.Error { reason: :missing, .. }
  }

  // An edit that has reached its page is never taken for abandoned.
  claim if succeeds and on_bad_page is :stop {
    every unfinished in result.abandoned_now {
      every draft in unfinished.edits { file_lacks(draft) }
    }
  }

  contents = files.read_log() else return Findings.of(History.new(), has_torn_end: false)
  found = event_log.replay(contents) else fail StoreError.damaged_log
  if has_lost_marked_commit(files.read_mark(), found) { fail StoreError.damaged_log }

  findings = Findings.of(found.replayed, found.has_torn_end)
  for unfinished in findings.abandoned_now {
    for draft in unfinished.edits {
      stored = files.read_page(draft.address.page) catch problem {
        if on_bad_page is :skip { continue }
        fail problem
      }

      if has_lost_unmarked_commit(stored, draft) { fail StoreError.damaged_log }
    }
  }

  findings
}

spec fn file_lacks(change: Edit) -> Bool {
  any Store.read_page(_, from) returned stored {
    from == change.address.page and stored.get(change.address.slot).version < change.record.version
  }
}

fn Findings.of(replayed: History, has_torn_end: Bool) -> Findings {
  claim result.log == replayed.log

  edits = replayed.committed.map((address, record) => Edit { address, record })

  sorted = edits.sorted_by(change => change.address)
  prove every change: Edit {
    sorted.has(change) == (replayed.committed.get(change.address) == change.record)
  }

  abandoned_now = replayed.unfinished()
  var abandoned = replayed.abandoned
  for unfinished in abandoned_now { abandoned.add(unfinished) }

  Findings {
    committed: sorted.group_by(change => change.address.page),
    abandoned,
    abandoned_now,
    has_torn_end,
    log: replayed.log,
  }
}

// Returns a log that commits what this one did, and has no drafts.
pub fn Findings.carry_over(self) -> List<Event> {
  claim lists(result, @abandoned)
  claim every address: Address { committed_in(result, address) == committed_in(@log, address) }

  var unmerged = List<Edit>()
  for _, edits in @committed {
    invariant every change: Edit {
      unmerged.has(change)
        == (not _rest.has(change.address.page)
          and committed_in(@log, change.address) == change.record)
    }

    unmerged.extend(edits)
  }

  prove every address: Address {
    if committed_in(@log, address) is some(record) { unmerged.has(Edit { address, record }) }
  }

  carry_over(@abandoned, unmerged, [])
}

// Each slot is as it was stored, or else has a newer record that the log committed there.
pub spec fn is_rebuilt(rebuilt: Page, stored: Page, log: [Event], number: PageNumber) -> Bool {
  every slot: Slot {
    rebuilt.get(slot) == stored.get(slot)
      or (committed_in(log, Address { page: number, slot }) == rebuilt.get(slot)
        and rebuilt.get(slot).version > stored.get(slot).version)
  }
}

// No slot is older than what the log committed there.
pub spec fn has_commits(found: Page, log: [Event], number: PageNumber) -> Bool {
  every slot: Slot {
    if committed_in(log, Address { page: number, slot }) is some(record) {
      found.get(slot).version >= record.version
    }
  }
}

// Gives a page the commits that it lacks. Returns their slots too.
pub fn Findings.rebuild(self, number: PageNumber, stored: Page) -> (Page, List<Slot>) {
  claim if succeeds {
    is_rebuilt(result.0, stored, @log, number) and has_commits(result.0, @log, number)
  }

  claim if succeeds {
    every slot: Slot {
      result.1.has(slot) == (result.0.get(slot) != stored.get(slot))
    }
  }

  edits = @committed.get(number) else []
  var records = stored.records(), slots = List<Slot>()
  for at, change in edits {
    invariant every slot: Slot {
      records[slot] == stored.get(slot)
        or (committed_in(@log, Address { page: number, slot }) == records[slot]
          and records[slot].version > stored.get(slot).version)
    }

    invariant every done in edits[..at] {
      records[done.address.slot].version >= done.record.version
    }

    invariant every slot: Slot { slots.has(slot) == (records[slot] != stored.get(slot)) }

    slot = change.address.slot
    if change.record.version > records[slot].version {
      records[slot] = change.record
      slots.push(slot)
    }
  }

  prove every slot: Slot {
    if committed_in(@log, Address { page: number, slot }) is some(record) {
      edits.has(Edit { address: Address { page: number, slot }, record })
    }
  }

  // The grants made sure that they fit, unless the page and the log don't belong together.
  if records.sum(record => Int(record.size())) > capacity { fail DamagedPage { number } }

  (Page.of(records), slots)
}
