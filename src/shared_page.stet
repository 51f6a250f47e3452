// What the server knows about one page: its merged records, the latest committed ones, who has
// claimed each, and who has been granted its free bytes. Nothing here touches a file.
import ./page { ByteCount, Page, Record, Slot, capacity, slot_count }
import ./refusal { Refusal }

pub type ClientName = Text

// `committed` is ahead of `merged` from a commit until a copy brings that record back. `draft` is
// the last edit that the holder has sent, which isn't committed yet.
pub data SlotState {
  merged: Record,
  committed: Record,
  holder: ClientName? = none,
  draft: Record? = none,
}

// The bytes that an edit needs from its client's grant.
pub fn growth(committed: Record, edited: Record) -> ByteCount {
  max(edited.size() - committed.size(), 0)
}

fn SlotState.draft_growth(self) -> ByteCount {
  if @draft is some(draft) { growth(@committed, draft) } else { 0 }
}

// A record that has shrunk keeps its old room until it's merged. Copies arrive in any order, so the
// larger version may have to share the merged page with whatever is committed next.
fn SlotState.reserved(self) -> Int { max(@merged.size(), @committed.size()) + @draft_growth() }

spec fn SlotState.largest_size(self) -> Int {
  max(max(@merged.size(), @committed.size()), if @draft is some(draft) { draft.size() } else { 0 })
}

pub spec fn SlotState.draft_of(self, client: Str) -> Record? {
  if @holder == client { @draft } else { none }
}

pub spec fn SlotState.claimed_by(self, client: Str) -> Record? {
  if @holder == client { @committed } else { none }
}

spec fn SlotState.growth_by(self, client: Str) -> Int {
  if @holder == client { @draft_growth() } else { 0 }
}

pub spec fn SlotState.unmerged(self) -> Record? {
  if @committed == @merged { none } else { @committed }
}

spec fn SlotState.is_consistent(self) -> Bool {
  (@merged == @committed or @merged.version < @committed.version)
    and if @draft is some(draft) {
      @holder is not none and draft.version == @committed.version + 1
    }
}

// `grants` has the bytes that each client has been granted and that its drafts haven't used.
pub type SharedPage {
  pub readonly slots: List<SlotState>,
  pub readonly grants: Map<ClientName, ByteCount> = Map(),
}
  claim @slots.size == slot_count
  claim every state in @slots { state.is_consistent() }
  claim @slots.sum(state => state.reserved()) + @grants.values().sum() <= capacity

  // Only a commit changes which record is committed.
  claim every method except [commit] {
    every slot in 0..slot_count { @slots[slot].committed == old @slots[slot].committed }
  }

  // A merged record is only ever replaced by the committed one, which is newer.
  claim every method {
    every slot, before in old @slots {
      @slots[slot].merged == before.merged
        or (@slots[slot].merged == before.committed
          and before.committed.version > before.merged.version)
    }
  }

// The page has room even if every client uses all of its grant, and each slot ends up with the
// largest of its versions.
pub proof fn grants_fit_together(shared: SharedPage) {
  claim shared.slots.sum(state => state.largest_size()) + shared.grants.values().sum() <= capacity
}

proof fn grant_fits_beside_committed(shared: SharedPage, client: Str) {
  claim shared.slots.sum(state => Int(state.committed.size())) + shared.granted(client) <= capacity

  sum_le(
    shared.slots,
    state => state.committed.size() + state.growth_by(client),
    state => state.reserved(),
  )
}

pub fn SharedPage.new(stored: Page) -> SharedPage {
  claim every slot: Slot {
    result.slots[slot] == SlotState { merged: stored.get(slot), committed: stored.get(slot) }
  }

  claim result.is_idle()

  SharedPage {
    slots: stored.records().map(record => SlotState { merged: record, committed: record }),
  }
}

pub fn SharedPage.free_bytes(self) -> Int {
  capacity - @slots.sum(state => state.reserved()) - @grants.values().sum(count => Int(count))
}

pub fn SharedPage.unused_grant(self, client: Str) -> ByteCount { @grants.get(client) else 0 }

// The client's whole grant, including what its drafts have used.
pub spec fn SharedPage.granted(self, client: Str) -> Int {
  @unused_grant(client) + @slots.sum(state => state.growth_by(client))
}

pub spec fn SharedPage.is_used_by(self, client: Str) -> Bool {
  @grants.has(client) or any slot in 0..slot_count { @slots[slot].holder == client }
}

pub fn SharedPage.has_claim_or_grant(self, client: Str) -> Bool {
  claim result == @is_used_by(client)

  @grants.has(client) or @slots.any(state => state.holder == client)
}

pub fn SharedPage.is_merged(self) -> Bool { @slots.all(state => state.merged == state.committed) }

// Returns whether the merged page alone is enough to make this one again.
pub fn SharedPage.is_idle(self) -> Bool {
  claim if result {
    @grants.is_empty() and every state in @slots {
      state == SlotState { merged: state.merged, committed: state.merged }
    }
  }

  claim if result {
    every name: ClientName { @granted(name) == 0 }
  }

  @grants.is_empty() and @is_merged() and @slots.all(state => state.holder is none)
}

// Returns the latest committed record, which the client has to base its edits on.
pub fn SharedPage.claim_record(edit self, client: Str, slot: Slot) -> Record {
  claim fails == (old @slots[slot].holder is some(holder) and holder != client)
  claim if fails { identical(self, old self) } else { result == @slots[slot].committed }
  claim if succeeds {
    @slots == (old @slots).with_item_at(slot, SlotState { ..old @slots[slot], holder: client })
  }

  claim @only_changed_for(old self, client) and identical(@grants, old @grants)
  claim every name: ClientName { @granted(name) == (old self).granted(name) }

  edit state = @slots[slot]
  if state.holder is some(holder) and holder != client { fail Refusal.claimed_by(holder) }

  state.holder = client
  state.committed
}

// Ends one of the client's claims. A draft can't outlast its claim, so it has to have none.
pub fn SharedPage.release_record(edit self, client: Str, slot: Slot) {
  spec before = old @slots[slot]
  claim succeeds == (before.holder == client and before.draft is none)
  claim if fails { identical(self, old self) }
  claim if succeeds {
    @slots == (old @slots).with_item_at(slot, SlotState { ..before, holder: none })
  }

  claim @only_changed_for(old self, client) and identical(@grants, old @grants)
  claim every name: ClientName { @granted(name) == (old self).granted(name) }

  edit state = @slots[slot]
  if state.holder != client { fail Refusal.not_claimed }
  if state.draft is not none { fail Refusal.has_draft }

  state.holder = none
}

// Adds to the client's grant.
pub fn SharedPage.grant(edit self, client: Str, count: Size) {
  claim fails == (count > old @free_bytes())
  claim if fails { identical(self, old self) }
  claim if succeeds {
    @grants.has(client) and @unused_grant(client) == (old self).unused_grant(client) + count
  }

  claim @only_changed_for(old self, client) and @slots == old @slots
  claim every name: ClientName { name == client or @granted(name) == (old self).granted(name) }

  free = @free_bytes()
  if count > free { fail Refusal.not_enough_free(free) }

  @grants[client] = @unused_grant(client) + count
}

// Takes a log entry as the slot's draft. The draft that it replaces gives its bytes back.
pub fn SharedPage.accept_entry(edit self, client: Str, slot: Slot, record: Record) {
  spec before = old @slots[slot]
  claim succeeds
    == (before.holder == client
      and record.version == before.committed.version + 1
      and growth(before.committed, record)
        <= (old self).unused_grant(client) + before.draft_growth())
  claim if fails { identical(self, old self) }
  claim if succeeds {
    @slots == (old @slots).with_item_at(slot, SlotState { ..before, draft: record })
  }

  claim @only_changed_for(old self, client)
  claim every name: ClientName { @is_used_by(name) == (old self).is_used_by(name) }
  claim every name: ClientName { @granted(name) == (old self).granted(name) }

  state = @slots[slot]
  if state.holder != client { fail Refusal.not_claimed }
  if record.version - 1 != state.committed.version { fail Refusal.wrong_version }

  left = @unused_grant(client) + state.draft_growth() - growth(state.committed, record)
  if left < 0 { fail Refusal.grant_too_small(-left) }

  @slots[slot].draft = record
  @grants[client] = left
}

// Commits the client's drafts, and ends its claims and its grant.
pub fn SharedPage.commit(edit self, client: Str) {
  claim every slot, before in old @slots {
    @slots[slot]
      == if before.holder == client {
        SlotState { merged: before.merged, committed: before.draft else before.committed }
      } else {
        before
      }
  }

  claim not @grants.has(client) and @only_changed_for(old self, client)
  claim every name: ClientName { name == client or @granted(name) == (old self).granted(name) }

  for slot in 0..slot_count {
    edit state = @slots[slot]
    if state.holder == client {
      state = SlotState { merged: state.merged, committed: state.draft else state.committed }
    }
  }

  @grants.swap_remove(client)
}

// Drops the client's drafts, and ends its claims and its grant.
pub fn SharedPage.abort(edit self, client: Str) {
  claim every slot, before in old @slots {
    @slots[slot]
      == if before.holder == client {
        SlotState { merged: before.merged, committed: before.committed }
      } else {
        before
      }
  }

  claim every state in @slots { state.holder != client }
  claim not @grants.has(client) and @only_changed_for(old self, client)
  claim every name: ClientName { name == client or @granted(name) == (old self).granted(name) }

  for slot in 0..slot_count {
    edit state = @slots[slot]
    if state.holder == client {
      state = SlotState { merged: state.merged, committed: state.committed }
    }
  }

  @grants.swap_remove(client)
}

// What a merge did with a slot in which the copy differed from the merged page.
pub type Verdict = merged | outdated | uncommitted

pub fn slots_with(verdicts: [(Slot, Verdict)], wanted: Verdict) -> List<Slot> {
  claim every slot: Slot { result.has(slot) == verdicts.has((slot, wanted)) }

  verdicts.filter(((_, given)) => given == wanted).map(((slot, _)) => slot)
}

// Merges a copy slot by slot, so its layout doesn't matter. A client can send anything, and an edit
// that was dropped has the same version as the next one that's committed, so a record is only taken
// if its value matches the log's too.
pub fn SharedPage.merge(edit self, returned: Page) -> List<(Slot, Verdict)> {
  claim every slot, before in old @slots {
    @slots[slot]
      == if returned.get(slot) == before.committed {
        SlotState { ..before, merged: before.committed }
      } else {
        before
      }
  }

  claim every slot: Slot {
    result.has((slot, :merged)) == (@slots[slot].merged != old @slots[slot].merged)
  }

  claim identical(@grants, old @grants)
  claim every name: ClientName { @granted(name) == (old self).granted(name) }

  var verdicts = List<(Slot, Verdict)>()
  for slot in 0..slot_count {
    record = returned.get(slot)
    edit state = @slots[slot]
    if record == state.merged { continue }

    if record == state.committed {
      state.merged = record
      verdicts.push((slot, :merged))
    } else if record.version < state.committed.version {
      verdicts.push((slot, :outdated))
    } else {
      verdicts.push((slot, :uncommitted))
    }
  }

  verdicts
}

pub fn SharedPage.merged_page(self) -> Page {
  claim every slot: Slot { result.get(slot) == @slots[slot].merged }

  proof sum_le(@slots, state => Int(state.merged.size()), state => state.reserved())
  Page.of(@slots.map(state => state.merged))
}

// This is what a client fetches, so that it sees a commit whose copy is still on its way.
pub fn SharedPage.committed_page(self) -> Page {
  claim every slot: Slot { result.get(slot) == @slots[slot].committed }
  claim every name: ClientName { result.used_bytes() + @granted(name) <= capacity } by {
    grant_fits_beside_committed(self, name)
  }

  proof sum_le(@slots, state => Int(state.committed.size()), state => state.reserved())
  Page.of(@slots.map(state => state.committed))
}

// Two copies give the same page in either order, and a copy that arrives twice changes nothing
// more.
pub fn arrival_order_is_ignored(shared: SharedPage, first: Page, second: Page) -> Bool {
  claim result

  var forward = copy shared, backward = copy shared
  _ = forward.merge(first)
  _ = forward.merge(second)
  _ = backward.merge(second)
  _ = backward.merge(first)
  _ = backward.merge(second)
  forward.slots == backward.slots
}

// Other clients' claims, drafts and grants are as they were, and so are the records under them.
spec fn SharedPage.only_changed_for(self, before: SharedPage, client: Str) -> Bool {
  (every slot, state in before.slots {
    if state.holder is some(holder) and holder != client { @slots.get(slot) == state }
  })
    and every other: ClientName {
      other == client or @grants.get(other) == before.grants.get(other)
    }
}
