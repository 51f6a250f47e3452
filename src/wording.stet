// How records, pages, refusals, merges and recoveries are put into words.
import json
import ./abandoned_list { Transaction }
import ./history { Address }
import ./page { Page, PageNumber, Record, Slot }
import ./recovery { Recovery }
import ./refusal { Refusal }
import ./shared_page { SharedPage, Verdict, slots_with }

pub fn page_name(number: PageNumber) -> Text { "page {u32(number)}" }

pub fn place(address: Address) -> Text { "{page_name(address.page)} slot {address.slot}" }

pub fn record(shown: Record) -> Text {
  value = shown.value
    else return if shown.version == 0 { "empty" } else { "v{shown.version} deleted" }
  "v{shown.version} {quote(value.utf8_lossy())}"
}

// Returns a JSON string, in which whatever could upset a terminal is escaped too.
fn quote(text: Str) -> Text {
  var quoted = ""
  for char in json.quote(text).chars {
    if char.is_unsafe_to_print() {
      for unit in "{char}".to_utf16() { quoted.add("\\u{Int(unit).hex(4)}") }
    } else {
      quoted.push_char(char)
    }
  }

  quoted
}

expect record(Record { version: 2, value: copy "a\t\"b\"".bytes }) == `v2 "a\t\"b\""`

// Returns a line for each edit.
pub fn abandoned(listed: Transaction) -> List<Text> {
  heading = "abandoned by {listed.client} in transaction {listed.number}"
  listed.edits.map(change => "{heading}: {place(change.address)} {record(change.record)}")
}

pub fn refusal(reason: Refusal) -> Text {
  match reason {
    :not_fetched(number) => "fetch {page_name(number)} first"
    :claimed_by(holder) => "{holder} has claimed that record"
    :not_enough_free(free) => "the page has only {free_bytes(free)}"
    :not_claimed => "claim that record first"
    :grant_too_small(shortfall) => "reserve {shortfall.with_noun("more byte", "more bytes")} first"
    :not_claimed_by(name, address) => "{name} hasn't claimed {place(address)}"
    :already_edited(name, address) => "{name} has already edited {place(address)}"
    :no_transaction => "nothing is claimed or reserved"
    :missing_edit(address) =>
      "the edit of {place(address)} is missing, so the transaction is aborted"
    :missing_redo(named) => "redo {named.digits} is missing, so the transaction is aborted"
    :already_redone(name, number) => "{name} has already redone transaction {number}"
    :changed_since_abandoned(address) => "{place(address)} has changed since it was abandoned"
    :redo_record_claimed(holder, address) => "{holder} has claimed {place(address)}"
    :redo_page_full(number, free) => "{page_name(number)} has only {free_bytes(free)}"
    :not_listed(named) => "transaction {named.digits} isn't listed"
    :being_redone(name, number) => "{name} is redoing transaction {number}"
    :unknown_client(name) => "no client is called {name}"
    :unknown_label(label) => "no copy was posted as {label}"
    :has_draft => "that record has an edit that isn't committed"
    :wrong_version => "the edit isn't based on the committed record"
  }
}

pub fn free_bytes(count: Int) -> Text { count.with_noun("free byte", "free bytes") }

// A client's copy, with the offset of each record.
pub fn layout(local: Page) -> List<Text> {
  var lines = List<Text>()
  for slot, found in local.records() {
    if found.version == 0 { continue }

    offset = if local.extent(slot) is some(extent) { " at offset {extent.offset}" } else { "" }
    lines.push("slot {slot} {record(found)}{offset}")
  }

  lines
}

// The merged page, with what's committed, claimed and granted on top of it.
pub fn server_view(shared: SharedPage) -> List<Text> {
  var lines = List<Text>()
  for slot, state in shared.slots {
    if state.committed.version == 0 and state.holder is none { continue }

    var line = "slot {slot} {record(state.merged)}"
    if state.committed != state.merged { line.add(", awaiting {record(state.committed)}") }
    if state.holder is some(holder) { line.add(", claimed by {holder}") }
    if state.draft is some(draft) { line.add(", uncommitted {record(draft)}") }
    lines.push(line)
  }

  for client in shared.grants.keys().sorted() {
    unused = shared.unused_grant(client)
    lines.push("{client} has {unused.with_noun("granted byte", "granted bytes")} left")
  }

  lines
}

pub fn merge(number: PageNumber, verdicts: [(Slot, Verdict)]) -> Text {
  var parts = List<Text>()
  for verdict in Verdict.all {
    matching = slots_with(verdicts, verdict)
    if not matching.is_empty() { parts.push("{verb(verdict)} {slots(matching)}") }
  }

  "{page_name(number)}: {if parts.is_empty() { "nothing to merge" } else { parts.join("; ") }}"
}

table verb(verdict: Verdict) -> Str {
  :merged      => "merged"
  :outdated    => "ignored outdated"
  :uncommitted => "ignored uncommitted"
}

pub fn recovery(done: Recovery) -> List<Text> {
  var lines = List<Text>()
  if done.has_torn_end {
    lines.push("dropped an unfinished write at the end of the log")
  }

  for rebuilt in done.rebuilt {
    lines.push("rebuilt {page_name(rebuilt.number)} {slots(rebuilt.slots)} from the log")
  }

  lines + done.abandoned.flat_map(abandoned)
}

fn slots(numbers: [Slot]) -> Text {
  "{if numbers.size == 1 { "slot" } else { "slots" }} {numbers.map(slot => "{slot}").join(", ")}"
}
