// The events in the server's log, and what recovery learns by replaying them.
import bytes { Bytes }
import ./abandoned_list { AbandonedList, Transaction, TransactionNumber }
import ./page { PageNumber, Record, Slot }
import ./shared_page { ClientName }

pub data Address { page: PageNumber, slot: Slot }
pub Address is Ordered

// An edit holds the record's whole new value, so applying it twice does no harm.
pub data Edit { address: Address, record: Record }
pub data Entry { client: ClientName, change: Edit }

pub type Event =
  | sent(Entry)
  | committed(ClientName)
  | aborted(ClientName)  // The client asked for that, or was killed.
  | abandoned(Entry)  // Only older versions wrote this. Each counts as a transaction of its own.
  | unmerged(Edit)  // A checkpoint carries over a committed edit that isn't in its page's file.
  | listed(Transaction)
  | unlisted(TransactionNumber)  // It was dismissed, or this frame commits its redo.
  | numbered(TransactionNumber)  // A checkpoint carries over the last number that was given.

// A case's name is part of the log's format.
pub Event is Bytes { aborted as "released" }

// The events of one frame of the log, which are kept or lost together.
pub data Batch { events: List<Event> }
pub Batch is Bytes { is_saved = true }

// A draft is the edit that a client last sent for a record, until that client commits or aborts.
pub spec fn draft_in(log: [Event], client: Str, address: Address) -> Record? {
  last = log.last() else return none
  match last {
    :sent(entry) if entry.client == client and entry.change.address == address =>
      entry.change.record
    :committed(name) | :aborted(name) if name == client => none
    else => draft_in(log[..log.size - 1], client, address)
  }
}

// The record that a log last committed at an address.
pub spec fn committed_in(log: [Event], address: Address) -> Record? {
  last = log.last() else return none
  earlier = log[..log.size - 1]
  match last {
    :committed(client) => draft_in(earlier, client, address) else committed_in(earlier, address)
    :unmerged(change) if change.address == address => change.record
    else => committed_in(earlier, address)
  }
}

// The highest number that a log has given to an abandoned transaction.
pub spec fn last_number_in(log: [Event]) -> Int {
  claim result >= 0

  last = log.last() else return 0
  earlier = last_number_in(log[..log.size - 1])
  match last {
    :abandoned(_) => earlier + 1
    :listed(listed) => max(earlier, listed.number)
    :numbered(number) => max(earlier, number)
    else => earlier
  }
}

// The abandoned transaction that a log lists under a number.
pub spec fn listed_in(log: [Event], number: TransactionNumber) -> Transaction? {
  last = log.last() else return none
  match last {
    :abandoned(entry) if number == last_number_in(log) => Transaction {
      number,
      client: entry.client,
      edits: [entry.change],
    }
    :listed(listed) if listed.number == number => listed
    :unlisted(removed) if removed == number => none
    else => listed_in(log[..log.size - 1], number)
  }
}

pub spec fn lists(log: [Event], abandoned: AbandonedList) -> Bool {
  last_number_in(log) == abandoned.last_number and every number: TransactionNumber {
    listed_in(log, number) == abandoned.transactions.get(number)
  }
}

// Each client that the log leaves with drafts has one transaction, which has just those, and none
// twice. The transactions have the next numbers.
pub spec fn are_drafts_in(log: [Event], transactions: [Transaction]) -> Bool {
  (every at, unfinished in transactions {
    unfinished.number == last_number_in(log) + 1 + at
      and has_its_drafts(log, unfinished)
      and every earlier in 0..at { transactions[earlier].client != unfinished.client }
  })
    and every client: ClientName {
      every address: Address {
        draft_in(log, client, address) is none
          or any unfinished in transactions { unfinished.client == client }
      }
    }
}

spec fn has_its_drafts(log: [Event], unfinished: Transaction) -> Bool {
  every change: Edit {
    unfinished.edits.count_of(change)
      == if draft_in(log, unfinished.client, change.address) == change.record { 1 } else { 0 }
  }
}

// Returns the events with which a new log carries on from an old one.
pub fn carry_over(abandoned: AbandonedList, unmerged: [Edit], drafts: [Entry]) -> List<Event> {
  claim carries(result, abandoned, unmerged, drafts)

  var events = listing(abandoned)
  for change in unmerged { events.push(:unmerged(change)) }

  for entry in drafts { events.push(:sent(entry)) }

  events
}

fn listing(abandoned: AbandonedList) -> List<Event> {
  claim carries(result, abandoned, [], [])

  var events: List<Event> = [:numbered(abandoned.last_number)]
  for _, listed in abandoned.transactions { events.push(:listed(listed)) }

  events
}

// The log has nothing but these, and leaves none of their addresses out.
pub spec fn carries(
  log: [Event],
  abandoned: AbandonedList,
  unmerged: [Edit],
  drafts: [Entry],
) -> Bool {
  lists(log, abandoned)
    and (every change in unmerged { committed_in(log, change.address) is not none })
    and (every address: Address {
      if committed_in(log, address) is some(record) { unmerged.has(Edit { address, record }) }
    })
    and (every entry in drafts {
      draft_in(log, entry.client, entry.change.address) is not none
    })
    and every client: ClientName {
      every address: Address {
        if draft_in(log, client, address) is some(record) {
          drafts.has(Entry { client, change: Edit { address, record } })
        }
      }
    }
}

pub type Edits = Map<Address, Record>

pub type History {
  pub readonly committed: Edits = Map(),
  pub readonly drafts: Map<ClientName, Edits> = Map(),
  pub readonly abandoned: AbandonedList = AbandonedList.new(),
  pub readonly log: ProofOnly<List<Event>> = proof_only([]),
}
  claim every address: Address { @committed.get(address) == committed_in(@log, address) }
  claim every client: ClientName {
    every address: Address {
      find_draft(@drafts, client, address) == draft_in(@log, client, address)
    }
  }
  claim lists(@log, @abandoned)

spec fn find_draft(drafts: Map<ClientName, Edits>, client: Str, address: Address) -> Record? {
  if drafts.get(client) is some(edits) { edits.get(address) } else { none }
}

pub fn History.new() -> History { History {} }

pub fn History.apply(edit self, event: Event) {
  // A record counts as committed once its own client commits, and no other event changes it.
  claim every address: Address {
    @committed.get(address) == match event {
      :committed(client) if (old @drafts).get(client) is some(edits) and edits.has(address) =>
        edits.get(address)
      :unmerged(change) if change.address == address => some(change.record)
      else => (old @committed).get(address)
    }
  }

  claim if event is :committed(client) | :aborted(client) { not @drafts.has(client) }
  claim @log == old @log + [event]

  @log = proof_only(@log + [event])
  match event {
    :sent(entry) =>
      @drafts.get_or_insert(entry.client, Map())[entry.change.address] = entry.change.record
    :committed(client) => if @drafts.swap_remove(client) is some(edits) {
      for address, record in edits { @committed[address] = record }
    }
    :aborted(client) => @drafts.swap_remove(client)
    :abandoned(Entry { client, change }) =>
      @abandoned.add(Transaction { number: @abandoned.last_number + 1, client, edits: [change] })
    :unmerged(change) => @committed[change.address] = change.record
    :listed(listed) => @abandoned.add(listed)
    :unlisted(number) => @abandoned.remove([number])
    :numbered(number) => @abandoned.skip_to(number)
  }
}

// Returns the transactions that were neither committed nor aborted, numbered by their clients'
// names.
pub fn History.unfinished(self) -> List<Transaction> {
  claim are_drafts_in(@log, result)

  var transactions = List<Transaction>()
  clients = @drafts.keys().sorted()
  for at, client in clients {
    invariant transactions.size == at
    invariant every done, unfinished in transactions {
      unfinished.number == @abandoned.last_number + 1 + done
        and unfinished.client == clients[done]
        and has_its_drafts(@log, unfinished)
    }

    number = @abandoned.last_number + 1 + at
    transactions.push(Transaction { number, client, edits: by_address(@drafts[client]) })
  }

  prove every at, client in clients { transactions[at].client == client }
  prove every client, _ in @drafts { clients.has(client) }
  prove every at in 0..clients.size {
    every earlier in 0..at { clients[earlier] != clients[at] }
  }

  transactions
}

fn by_address(edits: Edits) -> List<Edit> {
  claim every change: Edit {
    result.count_of(change) == if edits.get(change.address) == change.record { 1 } else { 0 }
  }

  var changes = List<Edit>()
  for address, record in edits {
    invariant every change: Edit {
      changes.count_of(change)
        == if not _rest.has(change.address) and edits.get(change.address) == change.record {
          1
        } else {
          0
        }
    }

    changes.push(Edit { address, record })
  }

  changes.sorted_by(change => change.address)
}

pub spec fn last_edit(edits: [Edit], address: Address) -> Record? {
  last = edits.last() else return none
  if last.address == address { last.record } else { last_edit(edits[..edits.size - 1], address) }
}

pub proof fn sending_only_drafts(log: [Event], events: [Event], client: ClientName, edits: [Edit]) {
  require events.size == edits.size
  require every at, change in edits { events[at] == Event.sent(Entry { client, change }) }
  claim last_number_in(log + events) == last_number_in(log)
  claim every number: TransactionNumber {
    listed_in(log + events, number) == listed_in(log, number)
  }

  claim every address: Address {
    committed_in(log + events, address) == committed_in(log, address)
  }

  claim every name: ClientName {
    every address: Address {
      draft_in(log + events, name, address)
        == if name == client {
          last_edit(edits, address) else draft_in(log, name, address)
        } else {
          draft_in(log, name, address)
        }
    }
  }

  last = edits.size - 1
  if last >= 0 {
    sending_only_drafts(log, events[..last], client, edits[..last])
  }
}

pub proof fn unlisting_only_removes(log: [Event], events: [Event], removed: [TransactionNumber]) {
  require events.size == removed.size
  require every at, number in removed { events[at] == Event.unlisted(number) }
  claim last_number_in(log + events) == last_number_in(log)
  claim every number: TransactionNumber {
    listed_in(log + events, number)
      == if removed.has(number) { none } else { listed_in(log, number) }
  }

  claim every address: Address {
    committed_in(log + events, address) == committed_in(log, address)
  }

  claim every name: ClientName {
    every address: Address {
      draft_in(log + events, name, address) == draft_in(log, name, address)
    }
  }

  last = removed.size - 1
  if last >= 0 { unlisting_only_removes(log, events[..last], removed[..last]) }
}

pub proof fn numbers_only_rise(earlier: [Event], log: [Event]) {
  require earlier.is_prefix_of(log)
  claim last_number_in(earlier) <= last_number_in(log)

  if earlier.size < log.size { numbers_only_rise(earlier, log[..log.size - 1]) }
}
