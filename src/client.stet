// A simulated client. It edits its own copies of pages, and keeps a log entry for each edit until
// it sends them. All that it has is in memory, so killing it is dropping it.
import ./history { Address, Edit }
import ./page { Image, NoRoom, Page, PageNumber, Record, Slot, Value }
import ./server { Server }
import ./shared_page { ClientName, Refusal, growth }

pub type Mistake = not_fetched(PageNumber) | no_transaction

// What the open transaction holds on one page. A claim has the committed record that came with it.
data Holding { claims: Map<Slot, Record> = Map(), granted: Int = 0 }

pub type Client {
  name: ClientName,
  copies: Map<PageNumber, Page> = Map(),
  holdings: Map<PageNumber, Holding> = Map(),
  pub readonly unsent: List<Edit> = [],
}

pub fn Client.new(name: Str) -> Client { Client { name } }

pub fn Client.has_transaction(self) -> Bool { not @holdings.is_empty() }

pub fn Client.copy_of(self, number: PageNumber) -> read Page {
  @copies.get(number) else fail Mistake.not_fetched(number)
}

pub fn Client.image_of(self, number: PageNumber) -> Image { @copy_of(number).encode(number) }

// Replaces the copy with the page's latest committed records, apart from those that are claimed.
pub fn Client.fetch(edit self, host: Server, number: PageNumber) {
  var fresh = Page.decode(host.fetch(number), number) else panic("the server's images are whole")
  if @holdings.get(number) is some(holding) {
    for slot, _ in holding.claims { put_granted(edit fresh, slot, @copies[number].get(slot)) }
  }

  @copies[number] = fresh
}

// Claims a record, and brings it up to date in the copy, so that no edit starts from an old value.
pub fn Client.claim_record(edit self, edit host: Server, address: Address) -> Record {
  local = @copy_of(address.page).get(address.slot)
  if @committed_record(address) is not none { return local }

  committed = host.claim_record(@name, address)
  if committed != local { @place(host, address, committed) }

  @holdings.get_or_insert(address.page, Holding {}).claims[address.slot] = committed
  committed
}

// Asks for more of a page's free bytes, and returns how many this transaction has been granted.
pub fn Client.reserve(edit self, edit host: Server, number: PageNumber, count: Size) -> Int {
  _ = @copy_of(number)
  host.grant(@name, number, count)
  edit holding = @holdings.get_or_insert(number, Holding {})
  holding.granted += count
  holding.granted
}

// Edits a claimed record in the copy. A value of none deletes it.
pub fn Client.write(edit self, host: Server, address: Address, value: Value?) {
  committed = @committed_record(address) else fail Refusal.not_claimed
  record = Record { version: committed.version + 1, value }
  missing = growth(committed, record) - @bytes_left_for(address)
  if missing > 0 { fail Refusal.grant_too_small(missing) }

  @place(host, address, record)
  @unsent.push(Edit { address, record })
}

pub fn Client.rearrange(edit self, number: PageNumber, leading: [Slot]) {
  edit local = @copies.get(number) else fail Mistake.not_fetched(number)
  local.rearrange(leading)
}

// Sends the log entries that the server hasn't had, and returns how many there were.
pub fn Client.send(edit self, edit host: Server) -> Int {
  if not @unsent.is_empty() { host.receive(@name, @unsent) }

  replace(edit @unsent, []).size
}

// Returns how many records were committed.
pub fn Client.commit(edit self, edit host: Server) -> Int {
  if not @has_transaction() { fail Mistake.no_transaction }

  _ = @send(edit host)
  host.commit(@name)

  var count = 0
  for number, holding in @holdings {
    count += holding.claims.count((slot, committed) => @copies[number].get(slot) != committed)
  }

  @holdings.clear()
  count
}

pub fn Client.abort(edit self, edit host: Server) {
  if not @has_transaction() { fail Mistake.no_transaction }

  host.abort(@name)
  @forget_transaction(host)
}

// Undoes a transaction that the server no longer has, by fetching its pages again.
pub fn Client.forget_transaction(edit self, host: Server) {
  @unsent.clear()
  for number in replace(edit @holdings, Map()).keys() { @fetch(host, number) }
}

fn Client.committed_record(self, address: Address) -> read Record? {
  (try @holdings.get(address.page)).claims.get(address.slot)
}

// Returns how much of the grant isn't used by edits to the page's other records.
fn Client.bytes_left_for(self, address: Address) -> Int {
  holding = @holdings[address.page]
  var left = holding.granted
  for slot, committed in holding.claims {
    if slot != address.slot { left -= growth(committed, @copies[address.page].get(slot)) }
  }

  left
}

// An old copy may be full of records that others have since shrunk. A fresh one has the room.
fn Client.place(edit self, host: Server, address: Address, record: Record) {
  @copies[address.page].put(address.slot, record) catch NoRoom {} {
    @fetch(host, address.page)
    put_granted(edit @copies[address.page], address.slot, record)
  }
}

fn put_granted(edit fresh: Page, slot: Slot, record: Record) {
  fresh.put(slot, record) catch _ { panic("a fresh copy has room for all that was granted") }
}
