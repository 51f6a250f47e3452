// Records, log entries and transactions for tests.
import /src/abandoned_list { Transaction, TransactionNumber }
import /src/history { Address, Edit, Entry }
import /src/page { PageNumber, Record, Slot, Version }

pub fn record(version: Version, text: Str) -> Record { Record { version, value: copy text.bytes } }

pub fn at(number: u32, slot: Slot) -> Address { Address { page: PageNumber(number), slot } }

pub fn entry(client: Str, number: u32, slot: Slot, take value: Record) -> Entry {
  Entry { client, change: Edit { address: at(number, slot), record: value } }
}

// The entries all have to be one client's.
pub fn transaction(number: TransactionNumber, entries: [Entry]) -> Transaction {
  Transaction { number, client: entries[0].client, edits: entries.map(sent => sent.change) }
}
