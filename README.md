# pagemerge

A page server whose clients edit different records on their own copies of a page. The server merges
the copies slot by slot, and after a kill it rebuilds pages from the clients' log entries and lists
the edits that were abandoned, so that they can be redone or dismissed. The store is a folder of
files, and a script plays the clients.

Build it with `stet build`, which writes tmp/main. Then try this:

    tmp/main run /tmp/shop <<'END'
    ann: fetch 0
    bob: fetch 0
    ann: claim 0 0
    ann: reserve 0 20
    ann: put 0 0 apples
    ann: commit
    bob: claim 0 1
    bob: reserve 0 20
    bob: put 0 1 pears
    bob: commit
    ann: return 0
    # Bob's copy is older than Ann's commit, and has his record where hers has the apples.
    bob: return 0
    bob: claim 0 1
    bob: put 0 1 plums
    bob: send
    kill bob
    END
    tmp/main show /tmp/shop
    tmp/main abandoned /tmp/shop

The run answers each line. Bob's copy gets `page 0: merged slot 1; ignored outdated slot 0`, and the
last two commands print:

    page 0 slot 0 v1 "apples"
    page 0 slot 1 v1 "pears"
    abandoned by bob in transaction 1: page 0 slot 1 v2 "plums"

## Commands
| Command | What it does |
|-|-|
| `run STORE [SCRIPT]` | Creates or recovers the store, and runs the script, or standard input |
| `show STORE` | Prints every committed record, except those of a damaged page |
| `abandoned STORE` | Prints every abandoned edit that hasn't been redone or dismissed |

The exit code is 1 if a step was refused, which doesn't stop the run, and 2 for a line or an argument
that can't be read, which does. It's 3 if the store is missing, damaged or in use, or a write failed.

## Scripts
Pages are numbered from 0 to 4294967295, and start empty. Each has slots 0 to 63, which share 3,312
bytes. A client begins when it's first named. A line that starts with # is a comment.

| Line | What happens |
|-|-|
| `ann: fetch PAGE` | Ann gets a copy of the page's committed records, and keeps her own edits |
| `ann: claim PAGE SLOT` | The record is hers until she releases it, commits or aborts, and is updated in her copy |
| `ann: release PAGE SLOT` | She gives up that claim, unless she has edited the record. She keeps her copy, her other claims and her grants |
| `ann: reserve PAGE BYTES` | She's granted that many more free bytes, which she needs to grow records |
| `ann: put PAGE SLOT TEXT` | She writes the rest of the line, trimmed, to her copy, and makes a log entry |
| `ann: put-quoted PAGE SLOT "TEXT"` | The same, but the text is one JSON string, as `show` prints it. So it can be any text |
| `ann: delete PAGE SLOT` | She deletes the record in the same way |
| `ann: rearrange PAGE SLOT...` | She packs her copy, with any slots that are named first |
| `ann: look PAGE` | Prints her copy, with each record's offset |
| `ann: redo NUMBER` | She takes all of that abandoned transaction's edits into her own, or none |
| `ann: send` | Her new log entries are saved in the server's log |
| `ann: commit` | She sends any that remain, and her edits on all pages are committed together, unless an edit or a redo is missing |
| `ann: abort` | Her edits are dropped |
| `ann: return PAGE` | The server merges her copy, which she keeps |
| `ann: post PAGE LABEL` | Her copy, as it is now, is held up on its way to the server |
| `deliver LABEL` | That copy arrives. It can do so many times, and after any kill |
| `show PAGE` | Prints the merged page, the commits that await a copy, the claims and the grants |
| `abandoned` | Prints the abandoned edits |
| `dismiss NUMBER` | That transaction leaves the abandoned list for good, unless a client is redoing it |
| `checkpoint` | The server shortens its log, as it also does by itself |
| `kill ann`, `kill server` | It loses all that it had in memory, and the server recovers |

An edit is *missing* if it was refused, for any reason, or if `kill server` took it away before it was
committed, sent or not. No other step makes one missing. A later put or delete of the same record by
that client makes it good, once it succeeds. A redo only does if it writes just what the missing edit
would have: the same text, or a deletion. Otherwise the redo succeeds, but that edit stays missing,
even if the server is killed again. While one is missing, her `commit` is refused, and acts as an
`abort`:

    ann: refused: the edit of page 0 slot 1 is missing, so the transaction is aborted

After that, an `abort` or `kill ann`, nothing of hers is missing.

A `release` is refused if she doesn't hold the claim, or if she has edited the record in her open
transaction, even by a redo, since her commit has to have that edit. Neither stops her commit:

    ann: refused: ann hasn't claimed page 0 slot 1
    ann: refused: ann has already edited page 0 slot 2

## Recovering abandoned work
The edits that one kill takes from one client are an *abandoned transaction*. These are numbered from
1, and stay listed until they're dismissed or their redo is committed.

**A listed transaction has only what its client sent, which may be part of what it meant to do.** The
store can't know, so look before you commit. Here Bob is moving 10 from a balance of 100 to one of 95,
and has sent only the first half when he's killed. Ann redoes that, and adds the rest. The lines that
start with > are the script's.

    > kill bob
    bob: killed, with 1 edit never sent
    server: abandoned by bob in transaction 1: page 0 slot 0 v2 "90"
    > ann: redo 1
    ann: redid 1 edit of transaction 1
    > ann: look 0
    ann: copy of page 0
      slot 0 v2 "90" at offset 5
      slot 1 v1 "95" at offset 3
    > ann: claim 0 1
    ann: claimed page 0 slot 1 v1 "95"
    > ann: reserve 0 1
    ann: holds a grant of 1 byte on page 0
    > ann: put 0 1 105
    ann: wrote page 0 slot 1
    > ann: commit
    ann: committed 2 records
    server: transaction 1 is redone

A redo fetches the pages, claims the records, reserves the bytes that her grants lack, and writes each
edit as her own. If her open transaction has redone that number, it's refused with `ann has already
redone transaction 1`, which changes nothing and doesn't stop her commit. Otherwise it's refused for the
first of these that applies, at the lowest page and then slot:

1. `transaction 3 isn't listed`
2. `page 0 slot 1 has changed since it was abandoned`, after any commit to it, even of the same text
3. `bob has claimed page 0 slot 1`
4. `ann has already edited page 0 slot 1`, in her open transaction, even by a redo
5. `page 0 has only 5 free bytes`

A redo that's refused for one of these does none of that work, and is *missing* until she redoes that
number. Like a missing edit, it makes her `commit` act as an `abort`. If an abort or a kill ends her
transaction, what she redid stays listed, and the edits that she sent before a kill are listed under a
new number too.

**Don't pipe `abandoned` or `show` into a `run` on the same store.** A pipeline's commands start
together, and a run shares its store with no other command, so either one may be refused with `the store
is in use`. If it's the first, the run gets an empty script, and the pipeline still exits with 0. Let
the first command finish instead. This dismisses everything, and fails if either command does:

    list=$(tmp/main abandoned /tmp/shop) &&
      printf '%s' "$list" | cut -d ' ' -f 6 | uniq | sed 's/\(.*\):/dismiss \1/' |
      tmp/main run /tmp/shop

A store from before there were numbers still opens. Each edit that it has already listed becomes a
transaction of its own, so check which belong together. Once this version has run on a store, those
without numbers refuse its log as damaged.

## Damage
A crash can leave the end of the log unreadable, and damage there looks just the same. That end is
dropped, and reported as an unfinished write, only if no page has any part of a commit in it.
Otherwise every command says `the store's log is damaged`, exits with 3 and changes no file. They do
the same for damage to the log's first write, or to one that a readable write follows.

**So damage to the log's end can lose whole commits, even confirmed ones,** as long as no page has any
of them yet. The entries, dismissals and numbers there are lost too. A store that an older version
left can keep half of a commit, until a `run` of this version has recovered it.

If a page's file is damaged, `show` prints the committed records of all the other pages, and none of
that one. It names each such page on standard error, as in `the store's page 1 is damaged`, and exits
with 3. If the log is damaged, it prints no record. `run` and `abandoned` stop at the first damaged
page that they need.

## Copying a store
**The store may not notice if something else cuts or removes its files,** since nothing records the
log's full length or which pages have files. A cut log is treated like one with a damaged end, except
that nothing is reported if the cut falls between writes and no page has a commit from beyond it. If
STORE/log.mark is gone too, half of a commit can be kept. A page whose file was removed is empty, and
so is a store that has lost its log and has no page's file.

So copy the whole folder, to a path that doesn't exist yet, while no run has the store. A copy made
during a run can pair older pages with a newer log, and silently lack commits. On Linux, this fails if
a run has the store, and keeps runs out until it's done:

    flock --shared --nonblock /tmp/shop/ cp -R /tmp/shop/. /tmp/backup && sync

If it fails part of the way, discard the copy. A killed run's store can be copied as it is. Restore a
copy in the same way, and never mix files from two copies or remove the log, which may have commits
that no page has yet.

## How it works
A commit only writes to the log, STORE/log. A page's file, STORE/pages/N, changes when a copy brings
back a record whose version and value are the ones that were last committed. If no copy does,
recovery rebuilds the record from the log. Nothing uncommitted is saved in a page, so nothing is undone.

Before a page is saved with a commit, STORE/log.mark is moved up to where that commit ends in the log,
and a log that can't be read that far is refused. A checkpoint or a recovery removes the mark.

To read the code, start with the rules in src/shared_page.stet. src/page.stet has the slotted page,
src/server.stet and src/client.stet the two sides, src/history.stet what a log means, src/store.stet
the recovery, and src/client_redo.stet the redo. `stet doc FILE --code` prints a file without its
proofs.

## What's proved
The proofs cover what's in memory, the bytes that are written, and what's made of the bytes that are
read. They don't cover what the disk does in between, or a crash. The server, recovery and the
clients are proved one by one, and much of how they call each other is only tested.

**A page in the server's memory,** whatever a client sends:
- No returned copy changes what's committed, or puts an older record over a newer one.
- A merge takes exactly those records of a copy that are the latest committed ones. Two copies give
  the same page in either order, and a repeat changes nothing.
- All outstanding grants fit in the page together, even beside the largest version of each record.
- Nobody can claim or change a record that another client has claimed, and a commit commits only
  that client's own entries.

**The server,** from its start until it's killed, and wherever a checkpoint falls:
- When a commit returns, the log commits the client's last sent entry for each record, on every page.
- After each request, the log has every commit that isn't merged. It also has exactly the abandoned
  edits and the *drafts*, which are the edits that were sent in transactions still open.
- A commit stays in the log until it's saved in its page, or a later one replaces it.
- Only a commit makes the log commit a record. When the server is told of a client's abort or kill, it
  ends that client's drafts.
- Killing a client lists all of its drafts, and nobody else's, under the next number.
- A transaction stays listed, whole and under its number, until it's dismissed or a client who is
  redoing it commits. No number is given twice, and nothing is dismissed while it's being redone.
- A commit takes just the transactions that its client is redoing off the list, in the same write.
- A page's file is only written by a merge, by the rebuild after a client's kill, and by recovery. The
  first two only change a slot to its committed record, which is newer.

**Recovery,** for any log and pages that it accepts. It goes by the part of the log that it can read,
so this doesn't show that a damaged log has lost no commit, or half of one:
- It writes only records that the log committed, never one over a newer one, and leaves the other
  slots alone.
- It drops the log's commits only once it has read or saved each in its page, at that version or a
  later one, and has synced the pages' folder.
- Each draft that the log left is added to the abandoned list once, in one transaction for each
  client, under the next numbers. Those that were listed stay as they are. No edit that it adds is
  already in its page.

**A client's copy:**
- It has room for what she was granted. To make that room, a claim or an edit may fetch the page
  again, which updates the records that she hasn't claimed.
- An edit is refused just if its record isn't claimed or her grant doesn't cover it.
- Packing a page keeps every record, and storing one record in it leaves the others alone. That her
  `rearrange` does nothing more to her copy is only tested.

**A client's commit,** whatever was refused, whatever other clients did, and however often the server
was killed:
- If it succeeds, the log commits her last attempted edit of every record since her previous commit,
  abort or kill. It can't succeed while an edit or a redo is missing, and if it's refused for that,
  the server isn't asked to commit anything.
- A refused put or delete makes just its own record missing, and one that succeeds makes it good. A
  claim, a release or a grant makes nothing missing, and nothing is missing after a commit or an abort.

**A release** ends just the claim that it names, and only if that's her own and she hasn't edited the
record. It changes no committed record, grant, copy or edit, and one that's refused changes nothing.

**A redo:**
- One is refused as a repeat just if the server has her down as redoing that number. That changes
  nothing of hers, and makes nothing missing.
- One that's refused for any of the five reasons above changes no copy, claim, grant or edit, and is
  then missing.
- One that succeeds has made each of the transaction's edits as her own. They count as her last
  attempted edits only where she had none. An edit that she had attempted is never replaced, and is
  made good just if the redo writes the same. So her commit never has a redo's text in place of a
  different edit that was missing.
- Two rules are checked on every call, and the program stops if either fails: a redo overwrites no
  later commit, and it's never refused once it has begun to make its edits.

**The formats:**
- A page's image decodes to the page that was encoded, and can't pass for another page's. The log's
  mark decodes to the one that was encoded.
- A log that's just as it was written replays as exactly what was written, unless it needs a
  transaction's number above 2^63 - 1. Then it's refused.
- Whatever a crash leaves after a log's last whole write, reading the log either finds every whole
  write or refuses it. If the crash left zeros, it finds them all. That recovery then replays those
  writes is only tested.
- Replaying a log always returns, whatever its bytes. Nor can decoding a damaged page's image crash
  the program.

## What's only tested
- Kills, power cuts and disk failures: a confirmed commit survives, no commit is half kept, and
  recovery accepts what's left. Tests try them at each file operation, and a real `kill -9`. They also
  cut the power during the server's own checkpoint, on a send, a commit, an abort and a client's kill.
- That a restarted server carries on from what recovery found. So it's only tested that the abandoned
  list and its numbers last across `kill server`, and from one run to the next.
- The rest of the way from a script's line to its answer. Random interleavings of three clients, late
  copies, kills and checkpoints are compared with a plain model, and so is the store after each step
  that writes to it. That covers these rules:
  - Each line reaches its client, who outlives a killed server and sends only the edits that she made.
  - A claim brings its record's latest commit into her copy.
  - The server accepts her edits, and saves a returned copy's new commits.
  - Her abort, or a commit that's refused for something missing, reaches the server. So her claims
    end, and a later commit doesn't take in the edits that she dropped.
  - A refused commit names the right edit, and a killed client's entries are listed just once.
- That a redo is refused just for the reasons above, which one it names, the bytes that it reserves,
  and the order of the numbers. These are compared with the model too. Tests cut the power at each
  step of a redo's commit and of a dismissal, and after `abandoned` has shown a killed store's numbers.
- That a release is refused for no other reason, and that a client who has released all that she held
  has no open transaction. These are compared with the model too.
- That a checkpoint frees the room of edits that have left the list.
- That `put-quoted` reads back whatever `show` prints, and that any text is the same after a kill.
- That `show` prints just the pages that aren't damaged, whichever those are, and names the rest.
- What `show` and `abandoned` print, that other commands are refused while a run has the store,
  that a run keeps to its store if that's moved, and the ways to copy a store and to dismiss
  everything that are given above.
- That the checksums notice damage, and that earlier versions' files, in src/golden/, still read.
- That a log with an overwritten end is refused just if that reaches its first write or a page has
  part of a commit there, and otherwise keeps each commit whole or not at all. Random runs' logs are
  overwritten from random offsets, and compared with the model.
