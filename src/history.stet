// The events in the server's log, and what recovery learns by replaying them.
import bytes { Bytes }
import ./page { PageNumber, Record, Slot }
import ./shared_page { ClientName }

pub data Address { page: PageNumber, slot: Slot }
pub Address is Ordered

// An edit holds the record's whole new value, so redoing it twice does no harm.
pub data Edit { address: Address, record: Record }
pub data Entry { client: ClientName, change: Edit }

pub type Event =
  | sent(Entry)
  | committed(ClientName)
  | released(ClientName)  // The client aborted or was killed.
  | abandoned(Entry)
  | unmerged(Edit)  // A checkpoint carries over a committed edit that isn't in its page's file.

// The events of one frame of the log, which are kept or lost together.
pub data Batch { events: List<Event> }
pub Batch is Bytes { is_saved = true }

// The entry that a client last sent for a record, unless it has since committed or been released.
pub spec fn open_in(log: [Event], client: Str, address: Address) -> Record? {
  last = log.last() else return none
  match last {
    :sent(entry) if entry.client == client and entry.change.address == address =>
      entry.change.record
    :committed(name) | :released(name) if name == client => none
    else => open_in(log[..log.size - 1], client, address)
  }
}

// The record that a log last committed at an address.
pub spec fn committed_in(log: [Event], address: Address) -> Record? {
  last = log.last() else return none
  earlier = log[..log.size - 1]
  match last {
    :committed(client) => open_in(earlier, client, address) else committed_in(earlier, address)
    :unmerged(change) if change.address == address => change.record
    else => committed_in(earlier, address)
  }
}

// The entries that a log already lists as abandoned.
pub spec fn abandoned_in(log: [Event]) -> [Entry] {
  last = log.last() else return []
  earlier = abandoned_in(log[..log.size - 1])
  if last is :abandoned(entry) { earlier + [entry] } else { earlier }
}

// The entries are just those that the log leaves open, and none is there twice.
pub spec fn are_open_in(log: [Event], entries: [Entry]) -> Bool {
  every entry: Entry {
    entries.count_of(entry)
      == if open_in(log, entry.client, entry.change.address) == entry.change.record { 1 } else { 0 }
  }
}

// Returns the events with which a new log carries on from an old one.
pub fn carry_over(abandoned: [Entry], unmerged: [Edit], open: [Entry]) -> List<Event> {
  claim carries(result, abandoned, unmerged, open)

  var events = List<Event>()
  for at, entry in abandoned {
    invariant carries(events, abandoned[..at], [], [])

    events.push(:abandoned(entry))
  }

  for at, change in unmerged {
    invariant carries(events, abandoned, unmerged[..at], [])

    events.push(:unmerged(change))
  }

  for entry in open { events.push(:sent(entry)) }

  events
}

// The log has nothing but these, and leaves none of their addresses out.
pub spec fn carries(log: [Event], abandoned: [Entry], unmerged: [Edit], open: [Entry]) -> Bool {
  abandoned_in(log) == abandoned
    and (every change in unmerged { committed_in(log, change.address) is not none })
    and (every address: Address {
      if committed_in(log, address) is some(record) { unmerged.has(Edit { address, record }) }
    })
    and (every entry in open { open_in(log, entry.client, entry.change.address) is not none })
    and every client: ClientName {
      every address: Address {
        if open_in(log, client, address) is some(record) {
          open.has(Entry { client, change: Edit { address, record } })
        }
      }
    }
}

pub type Edits = Map<Address, Record>

pub type History {
  pub readonly committed: Edits = Map(),
  pub readonly open: Map<ClientName, Edits> = Map(),
  pub readonly abandoned: List<Entry> = [],
  pub readonly log: ProofOnly<List<Event>> = proof_only([]),
}
  claim every address: Address { @committed.get(address) == committed_in(@log, address) }
  claim every client: ClientName {
    every address: Address {
      find_open(@open, client, address) == open_in(@log, client, address)
    }
  }
  claim @abandoned == abandoned_in(@log)

spec fn find_open(open: Map<ClientName, Edits>, client: Str, address: Address) -> Record? {
  if open.get(client) is some(edits) { edits.get(address) } else { none }
}

pub fn History.new() -> History { History {} }

pub fn History.apply(edit self, event: Event) {
  // A record counts as committed once its own client commits, and no other event changes it.
  claim every address: Address {
    @committed.get(address) == match event {
      :committed(client) if (old @open).get(client) is some(edits) and edits.has(address) =>
        edits.get(address)
      :unmerged(change) if change.address == address => some(change.record)
      else => (old @committed).get(address)
    }
  }

  claim if event is :committed(client) | :released(client) { not @open.has(client) }
  claim @log == old @log + [event]

  @log = proof_only(@log + [event])
  match event {
    :sent(entry) =>
      @open.get_or_insert(entry.client, Map())[entry.change.address] = entry.change.record
    :committed(client) => if @open.swap_remove(client) is some(edits) {
      for address, record in edits { @committed[address] = record }
    }
    :released(client) => @open.swap_remove(client)
    :abandoned(entry) => @abandoned.push(entry)
    :unmerged(change) => @committed[change.address] = change.record
  }
}

// Returns each record's last entry that was neither committed nor released, by client and address.
pub fn History.unfinished(self) -> List<Entry> {
  claim are_open_in(@log, result)

  var entries = List<Entry>()
  for client, edits in @open {
    invariant every entry: Entry {
      entries.count_of(entry)
        == if not _rest.has(entry.client)
            and find_open(@open, entry.client, entry.change.address) == entry.change.record {
              1
            } else {
              0
            }
    }

    entries.append(entries_of(client, edits))
  }

  entries.sorted_by(entry => (entry.client[..], entry.change.address))
}

fn entries_of(client: Str, edits: Edits) -> List<Entry> {
  claim every entry: Entry {
    result.count_of(entry)
      == if entry.client == client and edits.get(entry.change.address) == entry.change.record {
        1
      } else {
        0
      }
  }

  var entries = List<Entry>()
  for address, record in edits {
    invariant every entry: Entry {
      entries.count_of(entry)
        == if entry.client == client
            and not _rest.has(entry.change.address)
            and edits.get(entry.change.address) == entry.change.record {
              1
            } else {
              0
            }
    }

    entries.push(Entry { client, change: Edit { address, record } })
  }

  entries
}

pub spec fn last_edit(edits: [Edit], address: Address) -> Record? {
  last = edits.last() else return none
  if last.address == address { last.record } else { last_edit(edits[..edits.size - 1], address) }
}

pub proof fn sending_only_opens(log: [Event], events: [Event], client: ClientName, edits: [Edit]) {
  require events.size == edits.size
  require every at, change in edits { events[at] == Event.sent(Entry { client, change }) }
  claim abandoned_in(log + events) == abandoned_in(log)
  claim every address: Address {
    committed_in(log + events, address) == committed_in(log, address)
  }

  claim every name: ClientName {
    every address: Address {
      open_in(log + events, name, address)
        == if name == client {
          last_edit(edits, address) else open_in(log, name, address)
        } else {
          open_in(log, name, address)
        }
    }
  }

  last = edits.size - 1
  if last >= 0 {
    sending_only_opens(log, events[..last], client, edits[..last])
  }
}

pub proof fn abandoning_only_lists(log: [Event], events: [Event], entries: [Entry]) {
  require events.size == entries.size
  require every at, entry in entries { events[at] == Event.abandoned(entry) }
  claim abandoned_in(log + events) == abandoned_in(log) + entries
  claim every address: Address {
    committed_in(log + events, address) == committed_in(log, address)
  }

  claim every name: ClientName {
    every address: Address {
      open_in(log + events, name, address) == open_in(log, name, address)
    }
  }

  last = entries.size - 1
  if last >= 0 { abandoning_only_lists(log, events[..last], entries[..last]) }
}
