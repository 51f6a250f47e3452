// The terms and lemmas with which a client's copy is proved to have room for what it was granted.
part of client

spec fn size_change(held: MapEntry<Slot, Record>, local: Page) -> Int {
  local.get(held.key).size() - held.value.size()
}

spec fn growth_of(held: MapEntry<Slot, Record>, local: Page, skipped: Slot?) -> Int {
  if skipped == held.key { 0 } else { max(size_change(held, local), 0) }
}

// The bytes that the claimed records have gained in a copy. One that has shrunk gives none back.
spec fn Holding.growth(self, local: Page) -> Int { @growth_except(local, none) }

spec fn Holding.growth_except(self, local: Page, skipped: Slot?) -> Int {
  @claims.entry_list().sum(held => growth_of(held, local, skipped))
}

spec fn Holding.net_growth(self, local: Page) -> Int {
  @claims.entry_list().sum(held => size_change(held, local))
}

// The copy has room for the rest of the grant, and is up to date for a claim that's just been made.
spec fn Client.has_room(self, host: Server, number: PageNumber) -> Bool {
  local = @copies.get(number) else return false
  (if @holdings.get(number) is some(holding) {
    local.used_bytes() + holding.granted - holding.net_growth(local) <= capacity
  })
    and every slot: Slot {
      if host.active.claimed_by(@name, Address { page: number, slot }) is some(committed) {
        (@holdings.get(number) is some(holding) and holding.claims.has(slot))
          or local.get(slot) == committed
      }
    }
}

spec fn Client.may_write(self, address: Address, record: Record) -> Bool {
  @copies.get(address.page) is some(local)
    and @holdings.get(address.page) is some(holding)
    and holding.claims.get(address.slot) is some(committed)
    and holding.growth_except(local, address.slot) + max(record.size() - committed.size(), 0)
      <= holding.granted
}

// The record came with a claim that the client hasn't noted yet.
spec fn Client.is_new_claim(self, host: Server, address: Address, record: Record) -> Bool {
  @copies.has(address.page)
    and host.active.claimed_by(@name, address) == record
    and not (@holdings.get(address.page) is some(holding) and holding.claims.has(address.slot))
}

proof fn same_growth(holding: Holding, before: Page, after: Page, skipped: Slot?) {
  require every slot, _ in holding.claims { skipped == slot or before.get(slot) == after.get(slot) }
  claim holding.growth_except(before, skipped) == holding.growth_except(after, skipped)
  claim if skipped is none { holding.net_growth(before) == holding.net_growth(after) }
}

proof fn one_claim_apart(holding: Holding, local: Page, slot: Slot) {
  spec change = if holding.claims.get(slot) is some(committed) {
    local.get(slot).size() - committed.size()
  } else {
    0
  }

  claim holding.growth(local) == holding.growth_except(local, slot) + max(change, 0)
  claim holding.net_growth(local) <= holding.growth_except(local, slot) + change
}
