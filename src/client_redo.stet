// How a client takes an abandoned transaction's edits into its own.
part of client

// The bytes that the client's grant lacks, for each page of a redo.
type Shortfalls = Map<PageNumber, Size>

// Returns how many edits were redone.
pub fn Client.redo(edit self, edit host: Server, named: Numeral) -> Int {
  proved require @is_backed_by(host)
  claim @is_backed_by(host) and host.active.keeps_promises_to_others(old host.active, @name)
  claim host.active.keeps_drafts(old host.active, @name)

  // A repeat is refused before any other reason, and changes nothing at all.
  claim (fails Refusal.already_redone(_, _)) == (old host).is_repeated_redo(@name, named)
  claim if fails Refusal.already_redone(_, _) { identical(self, old self) }

  // Any other refused redo changes nothing, except that it's then missing.
  claim if fails Refusal(_) {
    identical(host.active, old host.active)
      and host.has_same_redos(old host)
      and identical(self, Client { ..old self, attempts: @attempts })
      and @attempts.has_same_edits(old @attempts)
  }

  claim every other: Numeral {
    @attempts.missing_redos.has(other)
      == if other == named and not (fails Refusal.already_redone(_, _)) {
        fails
      } else {
        (old @attempts.missing_redos).has(other)
      }
  }

  // Once the open transaction has a redo, no redo can make that one missing.
  claim every other: Numeral {
    if (old host).is_repeated_redo(@name, other) {
      @attempts.missing_redos.has(other) == (old @attempts.missing_redos).has(other)
    }
  }

  // It never replaces an edit that the client has attempted, so the commit still has to have that.
  claim @attempts.keeps(old @attempts)

  claim if succeeds {
    (old host.abandoned).find(named) returns listed
      and result == listed.edits.size
      and host.has_added_redo(old host, @name, listed.number)
      and @has_redone(old self, host, listed.edits)
  }

  host.refuse_repeated_redo(@name, named)
  @attempts.attempt_redo(named)
  listed = copy host.abandoned.find(named)
  shortfalls = @check_redo(listed.edits, pages_of(host, listed.edits))
  @take_over(edit host, listed.edits, shortfalls) catch Refusal(_) {
    panic("nothing was in the redo's way")
  }

  host.note_redo(@name, listed.number)
  @attempts.note_redo(named)
  listed.edits.size
}

// The client has made just these edits since, and holds each record, which nobody has committed
// since its edit was made. An attempt there is missing just if the edit differs from it.
spec fn Client.has_redone(self, before: Client, host: Server, edits: [Edit]) -> Bool {
  @unsent == before.unsent + edits
    and (every change in edits {
      host.active.claimed_by(@name, change.address) is some(committed)
        and committed.version + 1 == change.record.version
    })
    and every address: Address {
      if last_edit(edits, address) is some(record) {
        @attempts.values.get(address) is some(attempt)
          and @attempts.missing.has(address) == (attempt != record.value)
          and (before.attempts.values.has(address)
            or any change in edits { change.address == address and change.record.value == attempt })
      } else {
        @attempts.values.get(address) == before.attempts.values.get(address)
          and @attempts.missing.has(address) == before.attempts.missing.has(address)
      }
    }
}

fn pages_of(host: Server, edits: [Edit]) -> Pages {
  claim if succeeds {
    every change in edits { result.has(change.address.page) }
  }

  var pages: Pages = Map()
  for change in edits {
    number = change.address.page
    if not pages.has(number) { pages[number] = host.page(number) }
  }

  pages
}

// Fails with the first reason that applies, at the first edit that has it.
fn Client.check_redo(self, edits: [Edit], pages: Pages) -> Shortfalls {
  for change in edits {
    if has_changed_since(change, state_at(pages, change.address).committed) {
      fail Refusal.changed_since_abandoned(change.address)
    }
  }

  for change in edits {
    if state_at(pages, change.address).holder is some(holder) and holder != @name {
      fail Refusal.redo_record_claimed(holder, change.address)
    }
  }

  for change in edits {
    if @attempts.edited.has(change.address) { fail Refusal.already_edited(@name, change.address) }
  }

  var shortfalls: Shortfalls = Map()
  for number, on_page in edits.group_by(change => change.address.page) {
    needed =
      on_page.sum(change => Int(growth(state_at(pages, change.address).committed, change.record)))
    spare = if @holdings.has(number) { @bytes_left_for(on_page[0].address) } else { 0 }
    free = pages[number].free_bytes()
    if needed - spare > free { fail Refusal.redo_page_full(number, free) }

    shortfalls[number] = max(needed - spare, 0)
  }

  shortfalls
}

fn state_at(pages: Pages, address: Address) -> read SlotState {
  pages[address.page].slots[address.slot]
}

// An edit has the version after the record that it was made from, and every commit takes the next.
fn has_changed_since(change: Edit, committed: Record) -> Bool {
  committed.version != change.record.version - 1
}

fn Client.take_over(edit self, edit host: Server, edits: [Edit], shortfalls: Shortfalls) {
  proved require @is_backed_by(host)
  claim @is_backed_by(host) and host.active.keeps_promises_to_others(old host.active, @name)
  claim host.active.keeps_drafts(old host.active, @name)
  claim host.has_same_redos(old host)
  claim @attempts.keeps(old @attempts)
  claim if succeeds { @has_redone(old self, host, edits) }

  for number, shortfall in shortfalls {
    @fetch(host, number)
    if shortfall > 0 { _ = @reserve(edit host, number, shortfall) }
  }

  for at, change in edits {
    invariant @has_redone(old self, host, edits[..at])

    _ = @claim_record(edit host, change.address)
    committed = @committed_record(change.address) else panic("a claim comes with its record")
    if has_changed_since(change, committed) { panic("a record has changed during a redo") }

    @attempts.attempt_redone_edit(change.address, change.record.value)
    @make_edit(host, change.address, change.record.value)
  }
}
