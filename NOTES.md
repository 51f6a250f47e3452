# Notes

## Rules that must always hold
1. Returning an old copy of a page never erases another client's committed edit.
2. Free bytes are granted only while all outstanding grants could fit together.
3. Only committed records reach the merged page, whatever order the copies arrive in.
4. While I have claimed a record, nobody else can claim or change it.
5. Once I'm told that my edits are committed, they survive any kill. A commit is never half kept:
   however the log's end is overwritten, the store is refused or keeps each commit whole or not at
   all. Kills and power cuts alone never get it refused.
6. An edit that I sent, and that a kill kept me from committing, is listed as abandoned.
7. However I rearrange my copy, every record in it stays the same.
8. A commit that succeeds has my last attempted edit of every record since my previous commit or
   abort, unless I was killed in between, and never a redo's different text in its place. Otherwise it
   commits nothing.
9. Any text that fits in a record can be written, and reads back the same after any kill.
10. An abandoned transaction stays listed, whole, until it's dismissed or its redo is committed.
    Whenever a kill falls, either that commit is kept and the transaction is off the list, or neither.
11. A redo never overwrites a commit that was made after its edits were abandoned, so none is
    committed twice.
12. In one store, a transaction's number never changes and is never given to another.
13. A release ends only the claim that it names, and only if that's my own. It changes no committed
    record and no grant.
14. A damaged page never keeps `show` from printing another page.

## Other rules
### Records and bytes
- A record is printed as a JSON string, with control characters and direction marks escaped.
- Grants and the limit of 3,312 bytes count a record's UTF-8 bytes, and not its escapes. An empty
  record takes no bytes, and is still a record, unlike a deleted one.
- After `put-quoted PAGE SLOT`, anything but one JSON string, or half of a surrogate pair, is a line
  that can't be read. So is a text of more than 3,312 bytes, as it is for `put`.
- Bytes that a shrunk or deleted record gives up are free only once that edit is merged or rebuilt.
  They can't pay for another record's growth in the same transaction.

### Transactions
- A claim or a grant that can't be given is refused at once. Nobody waits.
- A commit or an abort ends all of the client's claims and grants. Without any, it's refused, except
  that an abort with an edit or a redo missing succeeds.
- A commit that's refused for a missing edit names the lowest page, and then the lowest slot. With
  no edit missing, it names the lowest missing redo. Like an abort, it neither adds to the abandoned
  list nor takes from it.
- A refused edit doesn't keep her from releasing its record, unless an earlier edit of it succeeded.
  The edit stays missing after the release.

### Copies
- Only a slot's latest commit is merged. A copy with an earlier one is reported as outdated, unless
  the merged page has that one too.
- A client fetches a page again by itself after an abort or a killed server has ended its transaction
  there, and when old records in its copy take up room that it needs.
- Copies that are posted don't outlast the run.

### Kills
- The end of a script counts as a kill of everyone.
- A killed server ends every open transaction, so its drafts are abandoned even if its client lives
  on. `lost its claims and grants` is only said of a client that held some.
- Killing a client rebuilds every page that's waiting for a copy, whoever made the commit.
- A commit that a kill kept from being confirmed may have been saved. `show` says which, though until
  the next `run` has recovered the store, a power cut can still take that commit back, whole.

### Abandoned transactions
- An abandoned transaction has its client's last sent edit of each record, by page and slot. One
  kill's transactions are numbered in the order of their clients' names. A client that sent nothing
  gets none.
- The drafts in an older store's log become one transaction for each client, as after any kill.
- A transaction's number is printed without commas. After `redo` or `dismiss`, it's any run of digits,
  however long, with no sign. Leading zeros are ignored.
- The `abandoned` command syncs the log before it prints, so that a power cut can't change its numbers.
- A missing redo stays missing across `kill server` and `dismiss`. A killed server makes a successful
  redo's edits missing, and not the redo itself.
- A redo asks for no grant on a page where her grant, less what her other edits there use, is enough.
- Once a checkpoint is written, edits that have left the abandoned list take no room in the store.

### The store's files
- A page's file has 4,096 bytes.
- A damaged page or log is never repaired.
- A page counts as having a commit from just before it's saved. If log.mark is damaged, any unreadable
  end of the log is refused, but a log that's whole still opens.
- `show` treats a page whose file can't be read as it does a damaged one, but gives the system's reason.
  It names such pages in order, after the records.
- A command keeps to the folder that it opened, even if that's moved. STORE may be a link, but a link
  inside it is refused.
