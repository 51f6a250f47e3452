// The transactions that kills have taken from their clients, until they're redone or dismissed.
import ./history { Edit }
import ./numeral { Numeral }
import ./refusal { Refusal }
import ./shared_page { ClientName }

pub type TransactionNumber = Int where it >= 0

// The edits that one kill took from one client, in the order of their addresses.
pub data Transaction { number: TransactionNumber, client: ClientName, edits: List<Edit> }

// `last_number` is the highest that has been given in this store, even if it has left the list.
pub type AbandonedList {
  pub readonly transactions: Map<TransactionNumber, Transaction> = Map(),
  pub readonly last_number: TransactionNumber = 0,
}
  claim every number, listed in @transactions { listed.number == number <= @last_number }

// Just these transactions have left the list, and their numbers aren't free again.
pub spec fn AbandonedList.is_without(
  self,
  before: AbandonedList,
  removed: [TransactionNumber],
) -> Bool {
  @last_number == before.last_number and every number: TransactionNumber {
    @transactions.get(number)
      == if removed.has(number) { none } else { before.transactions.get(number) }
  }
}

// Each transaction either had its number before, or has one that hadn't been given.
pub spec fn AbandonedList.reuses_no_number(self, before: AbandonedList) -> Bool {
  @last_number >= before.last_number and every number, listed in @transactions {
    number > before.last_number or before.transactions.get(number) == listed
  }
}

pub fn AbandonedList.new() -> AbandonedList { AbandonedList {} }

pub fn AbandonedList.add(edit self, listed: Transaction) {
  claim @last_number == max(old @last_number, listed.number)
  claim every number: TransactionNumber {
    @transactions.get(number)
      == if number == listed.number { some(listed) } else { (old @transactions).get(number) }
  }

  @last_number = max(@last_number, listed.number)
  @transactions[listed.number] = listed
}

pub fn AbandonedList.remove(edit self, removed: [TransactionNumber]) {
  claim @is_without(old self, removed)

  for number in removed { @transactions.swap_remove(number) }
}

// Counts every number up to this one as given.
pub fn AbandonedList.skip_to(edit self, number: TransactionNumber) {
  @last_number = max(@last_number, number)
}

pub fn AbandonedList.find(self, named: Numeral) -> read Transaction {
  claim succeeds == (named.to_int() is some(wanted) and @transactions.has(wanted))
  claim if succeeds {
    named.to_int() == result.number and @transactions.get(result.number) == result
  }

  number = named.to_int() else fail Refusal.not_listed(named)
  @transactions.get(number) else fail Refusal.not_listed(named)
}

pub fn AbandonedList.in_order(self) -> List<Transaction> {
  claim every listed: Transaction {
    result.has(listed) == (@transactions.get(listed.number) == listed)
  }

  @transactions.values().sorted_by(listed => listed.number)
}
