// A simulated client. It edits its own copies of pages, and keeps a log entry for each edit until
// it sends them. All that it has is in memory, so killing it is dropping it.
part client_redo, client_room

import ./abandoned_list { TransactionNumber }
import ./active_pages { Pages }
import ./attempts { Attempts }
import ./history { Address, Edit, last_edit }
import ./numeral { Numeral }
import ./page { Image, NoRoom, Page, PageNumber, Record, Slot, Value, capacity }
import ./refusal { Refusal }
import ./server { Server }
import ./shared_page { ClientName, SlotState, growth }

// What the open transaction holds on one page. A claim has the committed record that came with it.
// `has_grant` tells a grant of 0 bytes from none.
data Holding { claims: Map<Slot, Record> = Map(), granted: Int = 0, has_grant: Bool = false }

// `holdings`, `unsent` and `attempts` are its open transaction, which only `end_transaction` ends.
pub type Client {
  pub readonly name: ClientName,
  copies: Map<PageNumber, Page> = Map(),
  holdings: Map<PageNumber, Holding> = Map(),
  pub readonly unsent: List<Edit> = [],
  attempts: Attempts = Attempts.new(),
}
  claim every method except [write, redo, take_over, commit, abort, end_transaction] {
    identical(@attempts.values, old @attempts.values)
  }

  claim every method except [
    write,
    make_edit,
    redo,
    take_over,
    commit,
    abort,
    lose_transaction,
    end_transaction,
  ] { identical(@attempts.missing, old @attempts.missing) }

  claim every method except [redo, commit, abort, end_transaction] {
    identical(@attempts.missing_redos, old @attempts.missing_redos)
  }

  // An edit never outlasts its claim, so a client that holds nothing has none left to lose.
  claim every address in @attempts.edited { @has_claimed(address) }

  // It only has a holding where it has a claim or a grant.
  claim every _, holding in @holdings {
    holding.has_grant or (holding.granted == 0 and not holding.claims.is_empty())
  }

  // Its edits to a page never need more than it was granted there.
  claim every number, holding in @holdings {
    @copies.get(number) is some(local) and holding.growth(local) <= holding.granted
  }

// The server has every claim and grant that the client thinks it holds, and every edit that it has
// sent and doesn't know to be missing.
pub spec fn Client.is_backed_by(self, host: Server) -> Bool {
  @has_last_attempts(host) and every number, holding in @holdings {
    holding.granted <= host.active.granted(@name, number)
      and every slot, committed in holding.claims {
        host.active.claimed_by(@name, Address { page: number, slot }) == committed
      }
  }
}

spec fn Client.has_last_attempts(self, host: Server) -> Bool {
  every address: Address {
    if @attempts.values.get(address) is some(attempt) and not @attempts.missing.has(address) {
      (last_edit(@unsent, address) else host.active.draft_of(@name, address)) is some(record)
        and record.value == attempt
    }
  }
}

pub fn Client.new(name: Str) -> Client { Client { name } }

pub fn Client.has_transaction(self) -> Bool { not @holdings.is_empty() }

spec fn Client.has_claimed(self, address: Address) -> Bool {
  @holdings.get(address.page) is some(holding) and holding.claims.has(address.slot)
}

spec fn Client.grant_on(self, number: PageNumber) -> Int? {
  if @holdings.get(number) is some(holding) and holding.has_grant { holding.granted } else { none }
}

spec fn Client.is_clean(self) -> Bool { not @has_transaction() and @attempts.are_all_made() }

pub fn Client.copy_of(self, number: PageNumber) -> read Page {
  @copies.get(number) else fail Refusal.not_fetched(number)
}

pub fn Client.image_of(self, number: PageNumber) -> Image { @copy_of(number).encode(number) }

// Replaces the copy with the page's latest committed records, apart from those that are claimed.
pub fn Client.fetch(edit self, host: Server, number: PageNumber) {
  proved require @is_backed_by(host)
  claim identical(@holdings, old @holdings)
  claim if succeeds { @has_room(host, number) }
  claim if @holdings.get(number) is some(holding) {
    every slot, _ in holding.claims { @copies[number].get(slot) == (old @copies)[number].get(slot) }
  }

  var fresh = Page.decode(host.fetch(number), number) else panic("the server's images are whole")
  if @holdings.get(number) is some(holding) { holding.restore(edit fresh, @copies[number]) }

  @copies[number] = fresh
}

// Claims a record, and brings it up to date in the copy, so that no edit starts from an old value.
pub fn Client.claim_record(edit self, edit host: Server, address: Address) -> Record {
  proved require @is_backed_by(host)
  claim @is_backed_by(host) and host.active.keeps_all_promises(old host.active)
  claim host.active.keeps_drafts(old host.active, @name)

  local = @copy_of(address.page).get(address.slot)
  if @committed_record(address) is not none { return local }

  committed = host.claim_record(@name, address)
  if committed != local { @place(host, address, committed) }

  @holdings.get_or_insert(address.page, Holding {}).claims[address.slot] = committed
  committed
}

// Gives up one claim. An edited record stays claimed, since the commit has to have that edit.
pub fn Client.release_record(edit self, edit host: Server, address: Address) {
  proved require @is_backed_by(host)
  claim @is_backed_by(host) and host.active.keeps_promises_to_others(old host.active, @name)
  claim host.active.keeps_drafts(old host.active, @name)

  // The client refuses it for just these two reasons.
  claim (fails Refusal.not_claimed_by(_, _)) == not (old self).has_claimed(address)
  claim (fails Refusal.already_edited(_, _)) == (old @attempts.edited).has(address)
  claim if (old self).has_claimed(address) and not (old @attempts.edited).has(address) {
    succeeds or Server.release_record failed _
  }

  claim if fails {
    identical(self, old self) and identical(host.active, old host.active)
  }

  // Just that claim ends. The client keeps its copies, its edits and its grants.
  claim identical(self, Client { ..old self, holdings: @holdings })
  claim every number: PageNumber { @grant_on(number) == (old self).grant_on(number) }
  claim if succeeds {
    host.active.has_ended_one_claim(old host.active, @name, address) and every other: Address {
      @has_claimed(other) == (other != address and (old self).has_claimed(other))
    }
  }

  if @committed_record(address) is none { fail Refusal.not_claimed_by(@name, address) }
  if @attempts.edited.has(address) { fail Refusal.already_edited(@name, address) }

  host.release_record(@name, address)
  edit holding = @holdings[address.page]
  holding.claims.swap_remove(address.slot)
  if holding.claims.is_empty() and not holding.has_grant { @holdings.swap_remove(address.page) }
}

// Asks for more of a page's free bytes, and returns how many this transaction has been granted.
pub fn Client.reserve(edit self, edit host: Server, number: PageNumber, count: Size) -> Int {
  proved require @is_backed_by(host)
  claim @is_backed_by(host) and host.active.keeps_promises_to_others(old host.active, @name)
  claim host.active.keeps_drafts(old host.active, @name)
  claim if succeeds { @grant_on(number) == result }

  _ = @copy_of(number)
  host.grant(@name, number, count)
  edit holding = @holdings.get_or_insert(number, Holding {})
  holding.has_grant = true
  holding.granted += count
  holding.granted
}

// Edits a claimed record in the copy. A value of none deletes it.
pub fn Client.write(edit self, host: Server, address: Address, value: Value?) {
  proved require @is_backed_by(host)
  claim @is_backed_by(host)

  // An edit is refused just if its record isn't claimed, or the grant doesn't cover it.
  claim (fails Refusal) == not (old self).may_write(address, Record { value })
  claim if succeeds {
    @copies.get(address.page) is some(local) and local.get(address.slot).value == value
  }

  claim @attempts.has_added(old @attempts, address, value)
  claim @attempts.missing.has(address) == fails

  @attempts.attempt_edit(address, value)
  @make_edit(host, address, value)
}

// Writes the record and its log entry. The caller has already counted this as an attempt.
fn Client.make_edit(edit self, host: Server, address: Address, value: Value?) {
  proved require @is_backed_by(host) and @attempts.missing.has(address)
  claim @is_backed_by(host)
  claim @attempts.agrees_elsewhere(old @attempts, address)
  claim @attempts.missing.has(address) == (fails or @attempts.values[address] != value)
  claim if succeeds {
    (old self).committed_record(address) is some(committed)
      and @unsent
        == old @unsent
          + [Edit { address, record: Record { version: committed.version + 1, value } }]
  }

  committed = @committed_record(address) else fail Refusal.not_claimed
  record = Record { version: committed.version + 1, value }
  shortfall = growth(committed, record) - @bytes_left_for(address)
  if shortfall > 0 { fail Refusal.grant_too_small(shortfall) }

  @place(host, address, record)
  @unsent.push(Edit { address, record })
  @attempts.note_edit(address, value)
}

pub fn Client.rearrange(edit self, number: PageNumber, leading: [Slot]) {
  edit local = @copies.get(number) else fail Refusal.not_fetched(number)
  local.rearrange(leading)
  proof {
    if @holdings.get(number) is some(holding) {
      same_growth(holding, (old @copies)[number], @copies[number], none)
    }
  }
}

// Sends the log entries that the server hasn't had, and returns how many there were.
pub fn Client.send(edit self, edit host: Server) -> Int {
  proved require @is_backed_by(host)
  claim @is_backed_by(host) and host.active.keeps_promises_to_others(old host.active, @name)
  claim host.active.keeps_drafts(old host.active, @name)

  if not @unsent.is_empty() { host.receive(@name, @unsent) }

  replace(edit @unsent, []).size
}

// `redone` has the transactions that it took off the abandoned list, lowest first.
pub data Commit { records: Int, redone: List<TransactionNumber> }

// If an edit or a redo is missing, it aborts and fails.
pub fn Client.commit(edit self, edit host: Server) -> Commit {
  proved require @is_backed_by(host)
  claim @is_backed_by(host) and host.active.keeps_promises_to_others(old host.active, @name)
  claim host.active.keeps_drafts(old host.active, @name)

  // A commit has the last edit that was attempted of every record, or else it commits nothing.
  claim if (old host).is_logged() and succeeds {
    every address: Address {
      if (old @attempts.values).get(address) is some(attempt) {
        host.committed(address) is some(record) and record.value == attempt
      }
    }
  }

  claim if fails Refusal(_) { Server.commit never called }
  claim if succeeds { (old self).attempts.are_all_made() }

  // Unless the server refuses one of its entries, only what it lacks can get it refused.
  claim if (fails Refusal) and Server.receive never failed {
    @is_clean() and not ((old self).attempts.are_all_made() and (old self).has_transaction())
  }

  claim if succeeds { @is_clean() }

  if @attempts.first_missing() is some(reason) {
    @abort(edit host)
    fail reason
  }

  if not @has_transaction() { fail Refusal.no_transaction }

  _ = @send(edit host)
  commit = Commit { records: @attempts.edited.size, redone: host.commit(@name) }
  @end_transaction(host, :committed)
  commit
}

pub fn Client.abort(edit self, edit host: Server) {
  proved require @is_backed_by(host)
  claim @is_backed_by(host) and host.active.keeps_promises_to_others(old host.active, @name)
  claim host.active.keeps_drafts(old host.active, @name)
  claim (fails Refusal) == (old self).is_clean()
  claim if succeeds { @is_clean() }

  if not @has_transaction() and not @attempts.has_missing() { fail Refusal.no_transaction }

  host.abort(@name)
  @end_transaction(host, :aborted)
}

// The server was killed, and no longer has the transaction. Its edits are then missing.
pub fn Client.lose_transaction(edit self, host: Server) {
  claim not @has_transaction() and @is_backed_by(host)
  claim every address: Address {
    @attempts.missing.has(address) == @attempts.values.has(address)
  }

  @end_transaction(host, :lost)
}

type Outcome = committed | aborted | lost

fn Client.end_transaction(edit self, host: Server, outcome: Outcome) {
  claim not @has_transaction() and @is_backed_by(host)

  held = replace(edit @holdings, Map())
  @unsent.clear()
  if outcome is :lost { @attempts.lose_edits() } else { @attempts = Attempts.new() }

  // Fetching the pages again takes the uncommitted edits out of their copies.
  if outcome is :aborted | :lost {
    for number, _ in held { @fetch(host, number) }
  }
}

fn Client.committed_record(self, address: Address) -> read Record? {
  (try @holdings.get(address.page)).claims.get(address.slot)
}

// Returns how much of the grant isn't used by edits to the page's other records.
fn Client.bytes_left_for(self, address: Address) -> Int {
  proved require @holdings.has(address.page)
  claim result
    == @holdings[address.page].granted
      - @holdings[address.page].growth_except(@copies[address.page], address.slot)

  holding = @holdings[address.page]
  var left = holding.granted
  spec claims = holding.claims.entry_list()
  spec var done = 0
  for slot, committed in holding.claims {
    invariant left
      == holding.granted
        - claims[..done].sum(held => growth_of(held, @copies[address.page], address.slot))

    if slot != address.slot { left -= growth(committed, @copies[address.page].get(slot)) }
    spec done += 1
  }

  left
}

// An old copy may be full of records that others have since shrunk. A fresh one has the room.
fn Client.place(edit self, host: Server, address: Address, record: Record) {
  proved require @is_backed_by(host)
  proved require @may_write(address, record) or @is_new_claim(host, address, record)
  claim identical(@holdings, old @holdings)
  claim if succeeds {
    @copies.get(address.page) is some(local) and local.get(address.slot) == record
  }

  @copies[address.page].put(address.slot, record) catch NoRoom {} {
    @fetch(host, address.page)
    proof {
      if @holdings.get(address.page) is some(holding) {
        same_growth(holding, (old @copies)[address.page], @copies[address.page], address.slot)
        one_claim_apart(holding, @copies[address.page], address.slot)
      }
    }

    put_granted(edit @copies[address.page], address.slot, record)
  }

  proof {
    if @holdings.get(address.page) is some(holding) {
      same_growth(holding, (old @copies)[address.page], @copies[address.page], address.slot)
      one_claim_apart(holding, (old @copies)[address.page], address.slot)
      one_claim_apart(holding, @copies[address.page], address.slot)
    }
  }
}

// Puts the claimed records of an old copy into a fresh one.
fn Holding.restore(self, edit fresh: Page, local: Page) {
  proved require every slot, committed in @claims { fresh.get(slot) == committed }
  proved require fresh.used_bytes() + @growth(local) <= capacity
  claim every slot: Slot {
    fresh.get(slot) == if @claims.has(slot) { local.get(slot) } else { (old fresh).get(slot) }
  }

  claim fresh.used_bytes() == old fresh.used_bytes() + @net_growth(fresh)
    and @growth(fresh) == @growth(local)

  spec claims = @claims.entry_list()
  spec var done = 0
  for slot, _ in @claims {
    invariant 0 <= done <= claims.size and done + _rest.size() == claims.size
    invariant every other: Slot {
      fresh.get(other)
        == if @claims.has(other) and not _rest.has(other) {
          local.get(other)
        } else {
          (old fresh).get(other)
        }
    }

    invariant fresh.used_bytes()
      == old fresh.used_bytes() + claims[..done].sum(held => size_change(held, local))
    invariant fresh.used_bytes() + claims[done..].sum(held => growth_of(held, local, none))
      <= capacity

    put_granted(edit fresh, slot, local.get(slot))
    spec done += 1
  }

  proof same_growth(self, local, fresh, none)
}

// Each caller proves that there's room, so the panic can't be reached.
fn put_granted(edit fresh: Page, slot: Slot, record: Record) {
  proved require fresh.used_bytes() - fresh.get(slot).size() + record.size() <= capacity
  claim Page.put never failed

  fresh.put(slot, record) catch _ { panic("a fresh copy has room for all that was granted") }
}
