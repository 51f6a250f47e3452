// The rule on missing edits: a commit has its client's last attempted edit of every record since
// its previous commit or abort, or else it commits nothing.
//
// An edit or a redo is missing from when it's attempted until it's noted as made, so that no way of
// refusing it can be overlooked. A killed server makes the edits missing again.
import ./history { Address }
import ./numeral { Numeral }
import ./page { Value }
import ./refusal { Refusal }

// `values` has the last attempt at each record, which is none for a deletion. `edited` has the
// records that the open transaction has written, and `missing` has those whose last attempt it
// lacks. A record is in both if its last attempt differs from what was written.
pub type Attempts {
  pub readonly values: Map<Address, Value?> = Map(),
  pub readonly edited: Set<Address> = Set(),
  pub readonly missing: Set<Address> = Set(),
  pub readonly missing_redos: Set<Numeral> = Set(),
}
  // No attempt at an edit is forgotten.
  claim every address: Address {
    @values.has(address) == (@edited.has(address) or @missing.has(address))
  }

pub fn Attempts.new() -> Attempts { Attempts {} }

// A put or a delete takes the place of any earlier attempt at its record.
pub fn Attempts.attempt_edit(edit self, address: Address, value: Value?) {
  @values[address] = value
  @missing.add(address)
}

// A redo's edit never does, since it may be older than what the client last meant to write.
pub fn Attempts.attempt_redone_edit(edit self, address: Address, value: Value?) {
  if not @values.has(address) { @values[address] = value }
  @missing.add(address)
}

// The record has been written. That makes its last attempt good only if they have the same value.
pub fn Attempts.note_edit(edit self, address: Address, value: Value?) {
  proved require @values.has(address)

  @edited.add(address)
  if @values[address] == value { @missing.swap_remove(address) }
}

pub fn Attempts.attempt_redo(edit self, named: Numeral) { @missing_redos.add(named) }

pub fn Attempts.note_redo(edit self, named: Numeral) { @missing_redos.swap_remove(named) }

// A killed server has taken the open transaction away.
pub fn Attempts.lose_edits(edit self) { @missing.add_all(replace(edit @edited, Set())) }

// Returns why a commit has to be refused, if anything is missing.
pub fn Attempts.first_missing(self) -> Refusal? {
  claim (result is none) == @are_all_made()

  if @missing.keys().min() is some(lowest) { return Refusal.missing_edit(lowest) }

  Refusal.missing_redo(try @missing_redos.keys().min())
}

pub fn Attempts.has_missing(self) -> Bool {
  claim result == not @are_all_made()

  not @missing.is_empty() or not @missing_redos.is_empty()
}

pub spec fn Attempts.are_all_made(self) -> Bool {
  @missing.is_empty() and @missing_redos.is_empty()
}

// This is the record's last attempt, and every other record's is as it was.
pub spec fn Attempts.has_added(self, before: Attempts, address: Address, value: Value?) -> Bool {
  @values.has(address) and @values[address] == value and @agrees_elsewhere(before, address)
}

pub spec fn Attempts.agrees_elsewhere(self, before: Attempts, address: Address) -> Bool {
  every other: Address {
    other == address
      or (@values.get(other) == before.values.get(other)
        and @missing.has(other) == before.missing.has(other))
  }
}

// No attempt has been replaced.
pub spec fn Attempts.keeps(self, before: Attempts) -> Bool {
  every address: Address {
    if before.values.has(address) { @values.get(address) == before.values.get(address) }
  }
}

pub spec fn Attempts.has_same_edits(self, before: Attempts) -> Bool {
  identical(self, Attempts { ..before, missing_redos: @missing_redos })
}
