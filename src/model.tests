// A slow and plain model of the rules, with no pages' layouts, no log and no files. It shares only
// data types with the real code.
import ./abandoned_list { Transaction }
import ./history { Address, Edit }
import ./numeral { Numeral }
import ./page { PageNumber, Record, Value }
import ./script { Action, Step }

// `attempted` has each client's last edit of each record, whatever came of it, since its last
// commit, abort or kill. A redo's edit only counts as that if none was missing there.
// `refused_redos` has the numbers whose last redo was refused in that time, except as a repeat.
// `overtaken` has the records that were committed while each transaction was listed.
pub data Model {
  committed: Map<Address, Record> = Map(),
  merged: Map<Address, Record> = Map(),
  holders: Map<Address, Text> = Map(),
  edited: Map<Address, Record> = Map(),
  drafts: Map<Address, Record> = Map(),
  attempted: Map<(Text, Address), Value?> = Map(),
  granted: Map<(Text, PageNumber), Int> = Map(),
  fetched: Set<(Text, PageNumber)> = Set(),
  abandoned: List<Transaction> = [],
  numbers_given: Int = 0,
  redoers: Map<Int, Text> = Map(),
  overtaken: Set<(Int, Address)> = Set(),
  refused_redos: Set<(Text, Numeral)> = Set(),
}

pub fn lookup(records: Map<Address, Record>, address: Address) -> Record {
  records.get(address) else Record {}
}

fn length(record: Record) -> Int { record.value?.size else 0 }

pub fn Model.free_bytes(self, number: PageNumber) -> Int {
  var free = 3312
  for address, record in @committed {
    if address.page == number {
      free -= max(length(record), length(lookup(@merged, address)))
    }
  }

  for (_, granted_on), count in @granted {
    if granted_on == number { free -= count }
  }

  free
}

// Returns the records of which a commit wouldn't have the client's last attempted edit, in order.
pub fn Model.missing(self, name: Text) -> List<Address> {
  var missing = List<Address>()
  for (owner, address), value in @attempted {
    has_it = @edits_of(name, @edited).get(address) is some(record) and record.value == value
    if owner == name and not has_it { missing.push(address) }
  }

  missing.sorted_by(address => (u32(address.page), address.slot))
}

pub fn Model.missing_redos(self, name: Text) -> List<Int> {
  @refused_redos.keys()
    .filter_map(((owner, named)) => if owner == name { named.to_int() } else { none })
    .sorted()
}

// Returns the reason why a redo would be refused.
pub fn Model.why_not_redo(self, name: Text, named: Numeral) -> Text? {
  if @has_redone(name, named) {
    return "{name} has already redone transaction {named.digits}"
  }

  listed = @listed(named) else return "transaction {named.digits} isn't listed"
  var reasons = List<(Int, Address, Text)>()
  for change in listed.edits {
    address = change.address
    place = "page {u32(address.page)} slot {address.slot}"
    if @overtaken.has((listed.number, address)) {
      reasons.push((2, address, "{place} has changed since it was abandoned"))
    }

    if @holders.get(address) is some(holder) and holder != name {
      reasons.push((3, address, "{holder} has claimed {place}"))
    }

    if @edits_of(name, @edited).has(address) {
      reasons.push((4, address, "{name} has already edited {place}"))
    }

    free = @free_bytes(address.page)
    if @bytes_lacking(name, address.page, listed.edits) > free {
      bytes = free.with_noun("free byte", "free bytes")
      reasons.push((5, address, "page {u32(address.page)} has only {bytes}"))
    }
  }

  reasons.min().map(((_, _, reason)) => reason)
}

// Returns the reason why a release would be refused.
pub fn Model.why_not_release(self, name: Text, address: Address) -> Text? {
  place = "page {u32(address.page)} slot {address.slot}"
  if @holders.get(address) != name { return "{name} hasn't claimed {place}" }
  if @edited.has(address) { return "{name} has already edited {place}" }

  none
}

// A copy has arrived with these records.
pub fn Model.arrive(edit self, number: PageNumber, records: [Record]) {
  for address, record in @committed {
    if address.page == number and records[address.slot] == record { @merged[address] = record }
  }
}

// Returns whether the step is allowed. The caller passes any copy that it returns to `arrive`.
pub fn Model.apply(edit self, step: Step) -> Bool {
  match step {
    :client(name, action) => return @act(name, action)
    :kill_client(name) => {
      @abandon(name)
      @fetched.retain(((owner, _)) => owner != name)
      _ = @forget_attempts(name)
    }
    :kill_server => {
      for name in @holders.values().sorted() { @abandon(name) }
      @granted.clear()
      @merged = @committed
    }
    :dismiss(named) => {
      number = (@listed(named) else return false).number
      if @redoers.has(number) { return false }
      @abandoned.retain(listed => listed.number != number)
    }
    :deliver(_) | :show(_) | :abandoned | :checkpoint => {}
  }

  true
}

fn Model.act(edit self, name: Text, action: Action) -> Bool {
  match action {
    :fetch(number) => _ = @fetched.add((name, number))
    :look(number) | :rearrange(number, _) | :return_copy(number) | :post(number, _) =>
      return @fetched.has((name, number))
    :claim_record(address) => {
      if not @fetched.has((name, address.page)) { return false }
      if @holders.get_or_insert(address, name) != name { return false }
    }
    :release_record(address) => {
      if @why_not_release(name, address) is not none { return false }
      @holders.swap_remove(address)
    }
    :reserve(number, count) => {
      if not @fetched.has((name, number)) or count > @free_bytes(number) { return false }
      @granted.get_or_insert((name, number), 0) += count
    }
    :put(address, value) => return @write(name, address, value)
    :delete(address) => return @write(name, address, none)
    :redo(named) => {
      if @why_not_redo(name, named) is not none {
        if not @has_redone(name, named) { @refused_redos.add((name, named)) }
        return false
      }

      @refused_redos.swap_remove((name, named))
      @redo(name, @listed(named) else panic("it's listed"))
    }
    :send => for address, record in @edits_of(name, @edited) { @drafts[address] = record }
    :commit => {
      is_whole = @missing(name).is_empty() and @missing_redos(name).is_empty()
      if is_whole {
        for address, record in @edits_of(name, @edited) {
          @committed[address] = record
          for listed in @abandoned { @overtaken.add((listed.number, address)) }
        }

        @abandoned.retain(listed => @redoers.get(listed.number) != name)
      }

      _ = @forget_attempts(name)
      return @finish(name) and is_whole
    }
    :abort => {
      had_attempts = @forget_attempts(name)
      return @finish(name) or had_attempts
    }
  }

  true
}

fn Model.write(edit self, name: Text, address: Address, value: Value?) -> Bool {
  @attempted[(name, address)] = value
  if @holders.get(address) != name { return false }

  record = Record { version: lookup(@committed, address).version + 1, value }
  if @bytes_lacking(name, address.page, [Edit { address, record }]) > 0 { return false }

  @edited[address] = record
  true
}

fn Model.redo(edit self, name: Text, listed: Transaction) {
  @redoers[listed.number] = name
  for change in listed.edits {
    number = change.address.page
    lacking = @bytes_lacking(name, number, [change])
    if lacking > 0 { @granted.get_or_insert((name, number), 0) += lacking }
    @fetched.add((name, number))
    @holders[change.address] = name
    (was_missing, attempted) = (@missing(name).has(change.address), copy @attempted)
    expect @write(name, change.address, change.record.value)
    if was_missing { @attempted = attempted }
  }
}

// Returns how much more the client would have to be granted on a page to make these edits too.
fn Model.bytes_lacking(self, name: Text, number: PageNumber, more: [Edit]) -> Int {
  var edits = @edits_of(name, @edited), needed = 0
  for change in more { edits[change.address] = change.record }

  for address, record in edits {
    if address.page == number {
      needed += max(length(record) - length(lookup(@committed, address)), 0)
    }
  }

  needed - (@granted.get((name, number)) else 0)
}

fn Model.has_redone(self, name: Text, named: Numeral) -> Bool {
  @redoers.any((number, redoer) => redoer == name and "{number}" == named.digits)
}

fn Model.listed(self, named: Numeral) -> Transaction? {
  @abandoned.first_where(listed => "{listed.number}" == named.digits)
}

fn Model.edits_of(self, name: Text, edits: Map<Address, Record>) -> Map<Address, Record> {
  edits.filter((address, _) => @holders[address] == name)
}

fn Model.abandon(edit self, name: Text) {
  addresses = @edits_of(name, @drafts).keys().sorted()
  edits = addresses.map(address => Edit { address, record: @drafts[address] })
  if not edits.is_empty() {
    @numbers_given += 1
    @abandoned.push(Transaction { number: @numbers_given, client: name, edits })
  }

  _ = @finish(name)
  @merged = @committed
}

// Returns whether the client had attempted any edit or redo.
fn Model.forget_attempts(edit self, name: Text) -> Bool {
  count = @attempted.size + @refused_redos.size
  @attempted.retain(((owner, _), _) => owner != name)
  @refused_redos.retain(((owner, _)) => owner != name)
  @attempted.size + @refused_redos.size < count
}

// Returns whether the client held anything.
fn Model.finish(edit self, name: Text) -> Bool {
  held = @holders.size + @granted.size
  @holders.retain((_, holder) => holder != name)
  @redoers.retain((_, redoer) => redoer != name)
  @granted.retain(((owner, _), _) => owner != name)
  @edited.retain((address, _) => @holders.has(address))
  @drafts.retain((address, _) => @holders.has(address))
  @holders.size + @granted.size < held
}
