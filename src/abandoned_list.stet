// The transactions that kills have taken from their clients.
import ./history { Edit }
import ./shared_page { ClientName }

pub type TransactionNumber = Int where it >= 0

// The edits that one kill took from one client, in the order of their addresses.
pub data Transaction { number: TransactionNumber, client: ClientName, edits: List<Edit> }

// `last_number` is the highest that has been given in this store.
pub type AbandonedList {
  pub readonly transactions: Map<TransactionNumber, Transaction> = Map(),
  pub readonly last_number: TransactionNumber = 0,
}
  claim every number, listed in @transactions { listed.number == number <= @last_number }

pub fn AbandonedList.new() -> AbandonedList { AbandonedList {} }

pub fn AbandonedList.add(edit self, listed: Transaction) {
  claim @last_number == max(old @last_number, listed.number)
  claim every number: TransactionNumber {
    @transactions.get(number)
      == if number == listed.number { some(listed) } else { (old @transactions).get(number) }
  }

  @last_number = max(@last_number, listed.number)
  @transactions[listed.number] = listed
}

pub fn AbandonedList.in_order(self) -> List<Transaction> {
  claim every listed: Transaction {
    result.has(listed) == (@transactions.get(listed.number) == listed)
  }

  @transactions.values().sorted_by(listed => listed.number)
}
