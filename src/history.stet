// The events in the server's log, and what recovery learns by replaying them.
import bytes { Bytes }
import ./page { PageNumber, Record, Slot }
import ./shared_page { ClientName }

pub data Address { page: PageNumber, slot: Slot }
pub Address is Ordered

// An edit holds the record's whole new value, so redoing it twice does no harm.
pub data Edit { address: Address, record: Record }
pub data Entry { client: ClientName, change: Edit }

pub type Event =
  | sent(Entry)
  | committed(ClientName)
  | released(ClientName)  // The client aborted or was killed.
  | abandoned(Entry)
  | unmerged(Edit)  // A checkpoint carries over a committed edit that isn't in its page's file.

// The events of one frame of the log, which are kept or lost together.
pub data Batch { events: List<Event> }
pub Batch is Bytes { is_saved = true }

pub type Edits = Map<Address, Record>

pub type History {
  pub readonly committed: Edits = Map(),
  pub readonly open: Map<ClientName, Edits> = Map(),
  pub readonly abandoned: List<Entry> = [],
}

pub fn History.new() -> History { History {} }

pub fn History.apply(edit self, event: Event) {
  // A record counts as committed once its own client commits, and no other event changes it.
  claim every address: Address {
    @committed.get(address) == match event {
      :committed(client) if (old @open).get(client) is some(edits) and edits.has(address) =>
        edits.get(address)
      :unmerged(change) if change.address == address => some(change.record)
      else => (old @committed).get(address)
    }
  }

  claim if event is :committed(client) | :released(client) { not @open.has(client) }

  match event {
    :sent(entry) =>
      @open.get_or_insert(entry.client, Map())[entry.change.address] = entry.change.record
    :committed(client) => if @open.swap_remove(client) is some(edits) {
      for address, record in edits { @committed[address] = record }
    }
    :released(client) => @open.swap_remove(client)
    :abandoned(entry) => @abandoned.push(entry)
    :unmerged(change) => @committed[change.address] = change.record
  }
}

// Returns each record's last entry that was neither committed nor released, by client and address.
pub fn History.unfinished(self) -> List<Entry> {
  var entries = List<Entry>()
  for client, edits in @open {
    for address, record in edits {
      entries.push(Entry { client, change: Edit { address, record } })
    }
  }

  entries.sorted_by(entry => (entry.client[..], entry.change.address))
}
