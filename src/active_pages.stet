// The pages that the server has in memory. They're those that differ from their files, by a claim,
// a grant or a commit that isn't merged.
import ./history { Address, Edit, Entry }
import ./page { PageNumber, Record, Slot }
import ./shared_page { ClientName, SharedPage }

pub type Pages = Map<PageNumber, SharedPage>

// `transactions` has the pages on which each client holds a claim or a grant, and `awaited` has
// those with a commit that isn't merged.
pub type ActivePages {
  pub readonly pages: Pages = Map(),
  transactions: Map<ClientName, Set<PageNumber>> = Map(),
  awaited: Set<PageNumber> = Set(),
}
  claim are_awaited_in(@pages, @awaited)
  claim every client: ClientName {
    every number: PageNumber {
      (@transactions.get(client) is some(numbers) and numbers.has(number))
        == (@pages.get(number) is some(shared) and shared.is_used_by(client))
    }
  }

spec fn are_awaited_in(pages: Pages, awaited: Set<PageNumber>) -> Bool {
  every number: PageNumber {
    awaited.has(number) == (pages.get(number) is some(shared) and not shared.is_merged())
  }
}

pub spec fn ActivePages.is_used_by(self, client: Str, number: PageNumber) -> Bool {
  @pages.get(number) is some(shared) and shared.is_used_by(client)
}

pub spec fn ActivePages.has_same_users(self, number: PageNumber, shared: SharedPage) -> Bool {
  every name: ClientName { shared.is_used_by(name) == @is_used_by(name, number) }
}

pub spec fn ActivePages.draft_of(self, client: Str, address: Address) -> Record? {
  if @pages.get(address.page) is some(shared) {
    shared.slots[address.slot].draft_of(client)
  } else {
    none
  }
}

pub spec fn ActivePages.has_draft(self, entry: Entry) -> Bool {
  @draft_of(entry.client, entry.change.address) == entry.change.record
}

// Every client has the drafts that it had, apart from the one that's named.
pub spec fn ActivePages.keeps_drafts(self, before: ActivePages, apart_from: ClientName?) -> Bool {
  every name: ClientName {
    every address: Address {
      apart_from == name or @draft_of(name, address) == before.draft_of(name, address)
    }
  }
}

pub spec fn ActivePages.unmerged(self, address: Address) -> Record? {
  if @pages.get(address.page) is some(shared) {
    shared.slots[address.slot].unmerged()
  } else {
    none
  }
}

// The committed record, if the client has claimed it.
pub spec fn ActivePages.claimed_by(self, client: Str, address: Address) -> Record? {
  if @pages.get(address.page) is some(shared) {
    shared.slots[address.slot].claimed_by(client)
  } else {
    none
  }
}

pub spec fn ActivePages.granted(self, client: Str, number: PageNumber) -> Int {
  if @pages.get(number) is some(shared) { shared.granted(client) } else { 0 }
}

// The client still has its grants and its claims, and the claimed records are the same.
pub spec fn ActivePages.keeps_promises(self, before: ActivePages, client: Str) -> Bool {
  (every number: PageNumber { @granted(client, number) >= before.granted(client, number) })
    and every address: Address {
      if before.claimed_by(client, address) is some(record) {
        @claimed_by(client, address) == record
      }
    }
}

pub spec fn ActivePages.keeps_all_promises(self, before: ActivePages) -> Bool {
  every name: ClientName { @keeps_promises(before, name) }
}

pub spec fn ActivePages.keeps_promises_to_others(self, before: ActivePages, client: Str) -> Bool {
  every name: ClientName { name == client or @keeps_promises(before, name) }
}

// The client's claim on this record has ended, and every other claim and every grant is as it was.
pub spec fn ActivePages.has_ended_one_claim(
  self,
  before: ActivePages,
  client: Str,
  ended: Address,
) -> Bool {
  before.claimed_by(client, ended) is not none and every name: ClientName {
    (every number: PageNumber { @granted(name, number) == before.granted(name, number) })
      and every address: Address {
        @claimed_by(name, address)
          == if address == ended { none } else { before.claimed_by(name, address) }
      }
  }
}

// The page gives each client the same claims and grant as the one that's kept.
pub spec fn ActivePages.has_same_promises(self, number: PageNumber, shared: SharedPage) -> Bool {
  every name: ClientName {
    shared.granted(name) == @granted(name, number) and every slot: Slot {
      shared.slots[slot].claimed_by(name) == @claimed_by(name, Address { page: number, slot })
    }
  }
}

// The page is this one, or else both are idle.
pub spec fn stands_for(found: SharedPage?, shared: SharedPage) -> Bool {
  if found is some(kept) { identical(kept, shared) } else { shared.is_idle() }
}

pub fn ActivePages.new() -> ActivePages { ActivePages {} }

// Keeps a page on which the client has just been given a claim or a grant.
pub fn ActivePages.keep_for(edit self, client: Str, number: PageNumber, take shared: SharedPage) {
  proved require every name: ClientName {
    shared.is_used_by(name) == (name == client or @is_used_by(name, number))
  }

  claim is_replaced(@pages, old @pages, number, old shared)

  @transactions.get_or_insert(client, Set()).add(number)
  put(edit @pages, edit @awaited, number, shared)
}

// Keeps a page on which the client has just given up a claim, which may be all that it held there.
pub fn ActivePages.keep_released(
  edit self,
  client: Str,
  number: PageNumber,
  take shared: SharedPage,
) {
  proved require @is_used_by(client, number)
  proved require every name: ClientName {
    name == client or shared.is_used_by(name) == @is_used_by(name, number)
  }

  claim is_replaced(@pages, old @pages, number, old shared)

  if not shared.has_claim_or_grant(client) {
    edit numbers = @transactions[client]
    numbers.swap_remove(number)
    if numbers.is_empty() { @transactions.swap_remove(client) }
  }

  put(edit @pages, edit @awaited, number, shared)
}

// Keeps a changed page, which the same clients are using.
pub fn ActivePages.keep(edit self, number: PageNumber, take shared: SharedPage) {
  proved require @has_same_users(number, shared) and @has_same_promises(number, shared)
  claim @keeps_all_promises(old self)
  claim is_replaced(@pages, old @pages, number, old shared)

  put(edit @pages, edit @awaited, number, shared)
}

pub fn ActivePages.keep_all(edit self, take changed: Pages) {
  proved require every number, shared in changed {
    @has_same_users(number, shared) and @has_same_promises(number, shared)
  }

  claim @keeps_all_promises(old self)
  claim every number: PageNumber {
    if (old changed).get(number) is some(shared) {
      stands_for(@pages.get(number), shared)
    } else {
      identical(@pages.get(number), (old @pages).get(number))
    }
  }

  spec all = changed
  spec numbers = changed.keys()
  for at, number in changed.keys() {
    invariant @keeps_all_promises(old self)
    invariant every later in at..numbers.size { changed.has(numbers[later]) }
    invariant every done in 0..at { not changed.has(numbers[done]) }
    invariant every other, shared in changed { identical(all.get(other), some(shared)) }
    invariant every other: PageNumber {
      if all.get(other) is some(shared) and not changed.has(other) {
        stands_for(@pages.get(other), shared)
      } else {
        identical(@pages.get(other), (old @pages).get(other))
      }
    }

    @keep(number, changed.swap_remove(number) else panic("each key comes once"))
  }
}

pub type Ending = commit | abort

// Commits or drops the client's drafts on every page, and ends its claims and grants.
pub fn ActivePages.end_transaction(edit self, client: Str, ending: Ending) {
  claim every name: ClientName {
    every address: Address {
      @draft_of(name, address)
        == if name == client { none } else { (old self).draft_of(name, address) }
    }
  }

  claim every address: Address {
    @unmerged(address)
      == if ending is :commit and (old self).draft_of(client, address) is some(draft) {
        some(draft)
      } else {
        (old self).unmerged(address)
      }
  }

  claim @keeps_promises_to_others(old self, client)
  claim never panics

  numbers = @transactions.swap_remove(client) else Set()
  for number in numbers {
    invariant @pages.size <= old @pages.size
    invariant every other: PageNumber {
      if numbers.has(other) and not _rest.has(other) {
        (old @pages).get(other) is some(before)
          and stands_for(@pages.get(other), ended(before, client, ending))
      } else {
        identical(@pages.get(other), (old @pages).get(other))
      }
    }

    shared = @pages.swap_remove(number) else panic("a claim or a grant keeps its page active")
    put(edit @pages, edit @awaited, number, ended(shared, client, ending))
  }
}

fn ended(take shared: SharedPage, client: Str, ending: Ending) -> SharedPage {
  match ending {
    :commit => shared.commit(client)
    :abort => shared.abort(client)
  }

  shared
}

// Returns the client's drafts, in the order of their addresses.
pub fn ActivePages.drafts(self, client: Str) -> List<Entry> {
  claim every entry: Entry {
    result.has(entry) == (entry.client == client and @has_draft(entry))
  }

  numbers = (@transactions.get(client) else return []).keys().sorted()
  var entries = List<Entry>()
  for at, number in numbers {
    invariant every entry: Entry {
      entries.has(entry)
        == (entry.client == client
          and @has_draft(entry)
          and numbers[..at].has(entry.change.address.page))
    }

    spec earlier = entries
    for slot, state in @pages[number].slots {
      invariant every entry: Entry {
        entries.has(entry)
          == (earlier.has(entry)
            or (entry.client == client
              and @has_draft(entry)
              and is_below(entry.change.address, number, slot)))
      }

      if state.holder == client and state.draft is some(record) {
        entries.push(Entry {
          client,
          change: Edit { address: Address { page: number, slot }, record },
        })
      }
    }
  }

  entries
}

pub fn ActivePages.all_drafts(self) -> List<Entry> {
  claim every entry: Entry { result.has(entry) == @has_draft(entry) }

  var entries = List<Entry>()
  for client, _ in @transactions {
    invariant every entry: Entry {
      entries.has(entry) == (@has_draft(entry) and not _rest.has(entry.client))
    }

    entries.append(@drafts(client))
  }

  entries
}

// Returns the committed records that their pages' files lack.
pub fn ActivePages.unmerged_edits(self) -> List<Edit> {
  claim every change: Edit {
    result.has(change) == (@unmerged(change.address) == change.record)
  }

  var edits = List<Edit>()
  for number, shared in @pages {
    invariant every change: Edit {
      edits.has(change)
        == (@unmerged(change.address) == change.record and not _rest.has(change.address.page))
    }

    spec earlier = edits
    for slot, state in shared.slots {
      invariant every change: Edit {
        edits.has(change)
          == (earlier.has(change)
            or (@unmerged(change.address) == change.record
              and is_below(change.address, number, slot)))
      }

      if state.committed != state.merged {
        edits.push(Edit { address: Address { page: number, slot }, record: state.committed })
      }
    }
  }

  edits
}

spec fn is_below(address: Address, number: PageNumber, slot: Int) -> Bool {
  address.page == number and address.slot < slot
}

// Returns the pages that are waiting for a copy, in order.
pub fn ActivePages.waiting(self) -> List<PageNumber> { @awaited.keys().sorted() }

fn put(
  edit pages: Pages,
  edit awaited: Set<PageNumber>,
  number: PageNumber,
  take shared: SharedPage,
) {
  claim is_replaced(pages, old pages, number, old shared)
  claim pages.size <= old pages.size + 1
  claim every other: PageNumber {
    awaited.has(other)
      == if other == number { not (old shared).is_merged() } else { (old awaited).has(other) }
  }

  if shared.is_merged() { _ = awaited.swap_remove(number) } else { _ = awaited.add(number) }
  if shared.is_idle() { pages.swap_remove(number) } else { pages[number] = shared }
}

pub spec fn is_replaced(
  pages: Pages,
  before: Pages,
  number: PageNumber,
  shared: SharedPage,
) -> Bool {
  stands_for(pages.get(number), shared) and every other: PageNumber {
    other == number or identical(pages.get(other), before.get(other))
  }
}
