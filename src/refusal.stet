// Every reason for which a script's step is refused. The run goes on after one, and
// `wording.refusal` says it. A new reason goes here, under the step that it refuses.
import ./abandoned_list { TransactionNumber }
import ./history { Address }
import ./numeral { Numeral }
import ./page { PageNumber }
import ./shared_page { ClientName }

pub type Refusal =
  // Any step that needs a copy
  | not_fetched(PageNumber)
  // claim and reserve
  | claimed_by(holder: ClientName)
  | not_enough_free(free: Int)
  // put and delete
  | not_claimed
  | grant_too_small(shortfall: Int)
  // release
  | not_claimed_by(ClientName, Address)
  // release and redo
  | already_edited(ClientName, Address)
  // commit and abort
  | no_transaction
  | missing_edit(Address)
  | missing_redo(Numeral)
  // redo, whose line names no page or slot, so the refusal has to
  | already_redone(ClientName, TransactionNumber)
  | changed_since_abandoned(Address)
  | redo_record_claimed(holder: ClientName, Address)
  | redo_page_full(PageNumber, free: Int)
  // redo and dismiss
  | not_listed(Numeral)
  // dismiss
  | being_redone(ClientName, TransactionNumber)
  // kill and deliver
  | unknown_client(ClientName)
  | unknown_label(Text)
  // The server checks these too, though a simulated client never asks for such a thing.
  | has_draft
  | wrong_version
