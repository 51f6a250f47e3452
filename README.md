# pagemerge

pagemerge is a small shared store whose clients do their editing locally. Several clients can each
change different records on their own copy of one page, and the server merges those copies without
losing anyone's work. After a client or the server is killed, it keeps what was committed, and lists
the unfinished edits that it had received, so that someone can finish them or dismiss them.

The store is a folder of files. The clients are simulated: you write a script that says what each one
does, and the program answers each line.

## The words that it uses
- A **page** has 64 numbered **slots**, each of which can hold a **record** of text. A page's records
  share 3,312 bytes. Each commit of a record gives it the next version, which is printed as `v1`, `v2`
  and so on.
- A client **fetches** a page to get its own **copy**, and makes its edits there.
- Before it edits a record, it takes a **claim** on it, which keeps other clients from changing it.
- Before it adds or lengthens a record, it **reserves** some of the page's free bytes. What it's given
  is its **grant**.
- Each edit makes a **log entry**, which the client **sends** to the server. The server saves those
  in a file, its **log**. An edit that has been sent and isn't committed yet is a **draft**.
- A client's claims, grants and edits are its **transaction**. A **commit** ends that and keeps all of
  the edits together. An **abort** ends it and drops them.
- A client **returns** its copy, and the server **merges** the committed records from it into the
  page's file. If a kill comes first, the server **rebuilds** the page from the log.
- The drafts that a kill keeps from being committed are **abandoned**.

## A first run
Build the program with `stet build`, which writes tmp/main. Then run this from the same folder. It
makes a new store in tmp/shop, so remove that before you try it a second time.

```sh
tmp/main run tmp/shop <<'END'
ann: fetch 0
bob: fetch 0
ann: claim 0 0
ann: reserve 0 20
ann: put 0 0 apples
ann: commit
bob: claim 0 1
bob: reserve 0 20
bob: put 0 1 pears
bob: commit
ann: return 0
bob: return 0
END
```

Ann and Bob each write one record of page 0. Bob's copy is older than Ann's commit and doesn't have
her apples, but returning it doesn't erase them:

```text
ann: fetched page 0
bob: fetched page 0
ann: claimed page 0 slot 0 empty
ann: holds a grant of 20 bytes on page 0
ann: wrote page 0 slot 0
ann: committed 1 record
bob: claimed page 0 slot 1 empty
bob: holds a grant of 20 bytes on page 0
bob: wrote page 0 slot 1
bob: committed 1 record
server: page 0: merged slot 0
server: page 0: merged slot 1; ignored outdated slot 0
```

The store now has both records:

```sh
tmp/main show tmp/shop
```
```text
page 0 slot 0 v1 "apples"
page 0 slot 1 v1 "pears"
```

## Commands
| Command | What it does |
|-|-|
| `run STORE [SCRIPT]` | Creates or recovers the store, and runs the script, or standard input |
| `show STORE` | Prints every committed record, except those of a damaged page |
| `abandoned STORE` | Prints every abandoned edit that hasn't been redone or dismissed |

The exit code is 1 if a step was refused, which doesn't stop the run. It's 2 if a line or an argument
can't be read, which does. It's 3 if the store is missing, damaged or in use, or a write failed.

**Don't pipe `abandoned` or `show` into a `run` on the same store.** A pipeline's commands start
together, and a run shares its store with no other command, so either one may be refused with `the store
is in use`. If it's the first, the run gets an empty script, and the pipeline still exits with 0. Let
the first command finish instead, as "Dismissing everything" does below.

## Scripts
Pages are numbered from 0 to 4294967295, and start empty. Slots are numbered from 0 to 63. A client
begins when it's first named. A line that starts with # is a comment.

| Line | What happens |
|-|-|
| `ann: fetch PAGE` | Ann gets a copy of the page's committed records, and keeps her own edits |
| `ann: claim PAGE SLOT` | The record is hers until she releases it, commits or aborts, and is updated in her copy |
| `ann: release PAGE SLOT` | She gives up that claim, unless she has edited the record. She keeps her copy, her other claims and her grants |
| `ann: reserve PAGE BYTES` | She's granted that many more free bytes, which she needs to grow records |
| `ann: put PAGE SLOT TEXT` | She writes the rest of the line, trimmed, to her copy, and makes a log entry |
| `ann: put-quoted PAGE SLOT "TEXT"` | The same, but the text is one JSON string, as `show` prints it. So it can be any text |
| `ann: delete PAGE SLOT` | She deletes the record in the same way |
| `ann: rearrange PAGE SLOT...` | She packs the records of her copy together, with any slots that are named first |
| `ann: look PAGE` | Prints her copy, with each record's offset |
| `ann: redo NUMBER` | She takes all of that abandoned transaction's edits into her own, or none |
| `ann: send` | Her new log entries are saved in the server's log |
| `ann: commit` | She sends any that remain, and her edits on all pages are committed together, unless an edit or a redo is missing |
| `ann: abort` | Her edits are dropped |
| `ann: return PAGE` | The server merges her copy, which she keeps |
| `ann: post PAGE LABEL` | Her copy, as it is now, is held up on its way to the server |
| `deliver LABEL` | That copy arrives. It can do so many times, and after any kill |
| `show PAGE` | Prints the merged page, the commits that await a copy, the claims and the grants |
| `abandoned` | Prints the abandoned edits |
| `dismiss NUMBER` | That transaction leaves the abandoned list for good, unless a client is redoing it |
| `checkpoint` | The server shortens its log, as it also does by itself |
| `kill ann`, `kill server` | It loses all that it had in memory, and the server recovers |

### Missing edits
A commit never keeps just part of what its client tried to write. An edit is *missing* if it was
refused, for any reason, or if `kill server` took it away before it was committed, sent or not. No
other step makes one missing. While one of Ann's is missing, her `commit` is refused, and acts as an
`abort`:

    ann: refused: the edit of page 0 slot 1 is missing, so the transaction is aborted

She makes a missing edit good with a later put or delete of the same record that succeeds. A redo only
does that if it writes just what the missing edit would have, which is the same text, or a deletion.
Otherwise the redo succeeds, but the edit stays missing, even if the server is killed again. After a
commit, an `abort` or `kill ann`, nothing of hers is missing.

### Releasing a claim
A `release` is refused if she doesn't hold the claim. It's also refused if she has edited the record in
her open transaction, even by a redo, since her commit has to have that edit. Neither refusal stops her
commit:

    ann: refused: ann hasn't claimed page 0 slot 1
    ann: refused: ann has already edited page 0 slot 2

## Recovering abandoned work
The drafts that one kill takes from one client are an *abandoned transaction*. These are numbered from
1, and stay listed until they're dismissed or their redo is committed.

**A listed transaction has only what its client sent, which may be part of what it meant to do.** An
edit that was never sent dies with its client, so look before you commit. In this new store, Bob is
moving 10 from a balance of 100 to one of 95, and has sent only the first half when he's killed:

```sh
tmp/main run tmp/bank > /dev/null <<'END'
bob: fetch 0
bob: claim 0 0
bob: claim 0 1
bob: reserve 0 5
bob: put 0 0 100
bob: put 0 1 95
bob: commit
bob: claim 0 0
bob: claim 0 1
bob: reserve 0 1
bob: put 0 0 90
bob: send
bob: put 0 1 105
kill bob
END
tmp/main abandoned tmp/bank
```
```text
abandoned by bob in transaction 1: page 0 slot 0 v2 "90"
```

Ann redoes that, sees that the other balance hasn't changed, and adds the second half:

```sh
tmp/main run tmp/bank <<'END'
ann: redo 1
ann: look 0
ann: claim 0 1
ann: reserve 0 1
ann: put 0 1 105
ann: commit
ann: return 0
END
```
```text
ann: redid 1 edit of transaction 1
ann: copy of page 0
  slot 0 v2 "90" at offset 5
  slot 1 v1 "95" at offset 3
ann: claimed page 0 slot 1 v1 "95"
ann: holds a grant of 1 byte on page 0
ann: wrote page 0 slot 1
ann: committed 2 records
server: transaction 1 is redone
server: page 0: merged slots 0, 1
```

A redo fetches the pages, claims the records, reserves the bytes that her grants lack, and writes each
edit as her own. If her open transaction has already redone that number, it's refused with `ann has
already redone transaction 1`, which changes nothing and doesn't stop her commit. Otherwise it's refused
for the first of these that applies, at the lowest page and then slot:

1. `transaction 3 isn't listed`
2. `page 0 slot 1 has changed since it was abandoned`, after any commit to it, even of the same text
3. `bob has claimed page 0 slot 1`
4. `ann has already edited page 0 slot 1`, in her open transaction, even by a redo
5. `page 0 has only 5 free bytes`

A redo that's refused for one of these does none of that work, and is *missing* until she redoes that
number. Like a missing edit, it makes her `commit` act as an `abort`. If an abort or a kill ends her
transaction, what she redid stays listed, and the edits that she sent before a kill are listed under a
new number too.

### Dismissing everything
This dismisses every listed transaction, and fails if either command does:

    list=$(tmp/main abandoned tmp/shop) &&
      printf '%s' "$list" | cut -d ' ' -f 6 | uniq | sed 's/\(.*\):/dismiss \1/' |
      tmp/main run tmp/shop

### Older stores
A store from before there were numbers still opens. Each edit that it has already listed becomes a
transaction of its own, so check which belong together. Once this version has run on a store, the
versions without numbers refuse its log as damaged.

## Damage
A crash can leave the end of the log unreadable, and damage there looks just the same. That end is
dropped, and reported as an unfinished write, only if no page has any part of a commit in it.
Otherwise every command says `the store's log is damaged`, exits with 3 and changes no file. They do
the same for damage to the log's first write, or to one that a readable write follows.

**So damage to the log's end can lose whole commits, even confirmed ones,** as long as no page has any
of them yet. The drafts, dismissals and numbers there are lost too. A store that an older version left
can keep half of a commit, until a `run` of this version has recovered it.

If a page's file is damaged, `show` prints the committed records of all the other pages, and none of
that one. It names each such page on standard error, as in `the store's page 1 is damaged`, and exits
with 3. If the log is damaged, it prints no record. `run` and `abandoned` stop at the first damaged
page that they need.

## Copying a store
**The store may not notice if something else cuts or removes its files,** since nothing records the
log's full length or which pages have files. A cut log is treated like one with a damaged end, except
that nothing is reported if the cut falls between writes and no page has a commit from beyond it. If
the file STORE/log.mark is gone too, half of a commit can be kept. A page whose file was removed is
empty, and so is a store that has lost its log and has no page's file.

So copy the whole folder, to a path that doesn't exist yet, while no run has the store. A copy made
during a run can pair older pages with a newer log, and silently lack commits. On Linux, this fails if
a run has the store, and keeps runs out until it's done:

    flock --shared --nonblock tmp/shop/ cp -R tmp/shop/. tmp/backup && sync

If it fails part of the way, discard the copy. A killed run's store can be copied as it is. Restore a
copy in the same way. Never mix files from two copies, and never remove the log, which may have commits
that no page has yet.

## What's proved
`stet prove` shows that these hold for every input. The proofs cover what's in memory, the bytes that
are written, and what's made of the bytes that are read. They don't cover a crash, or what the disk does
in between. The server, recovery and a client are each proved alone, and much of how they call each
other is only tested.

**Sharing a page**
- Returning a copy never changes what's committed, and never puts an older record over a newer one.
- A merge takes just the latest committed records from a copy. Two copies give the same page in either
  order, and a copy that arrives again changes nothing.
- All of the grants on a page fit in it together.
- Nobody else can claim or change a record that you've claimed, and your commit has only your own edits.
- A release ends just the claim that you name, and only if it's yours and you haven't edited the record.
  It changes no committed record, grant, copy or edit. A refused one changes nothing.

**Editing your copy**
- An edit is refused only if you haven't claimed its record, or your grant doesn't cover it.
- Your copy has room for what you were granted. To make that room, a claim or an edit may fetch the page
  again, which updates the records that you haven't claimed.
- Storing a record leaves the others alone, and packing a page keeps them all. That `rearrange` does
  nothing else to your copy is only tested.

**Committing**
- A commit that succeeds puts in the log your last attempted edit of every record, since your previous
  commit or abort, or since you were killed. That holds however often the server was killed.
- A refused edit is missing until it's made good. While an edit or a redo is missing, your commit
  commits nothing. A claim, a release or a grant makes nothing missing, and you start afresh after a
  commit or an abort.
- While the server runs, a commit stays in the log until it's in its page's file or a later one replaces
  it, even across a checkpoint.
- Only committed records are saved to a page's file, and never over newer ones. When the server is told
  that you've aborted, it drops your drafts.

**Abandoned work, while the server runs**
- Killing a client lists all of its drafts, and nobody else's, under the next number.
- A transaction stays listed, whole and under the same number, until it's dismissed or its redo is
  committed. No number is given twice, and nothing is dismissed while it's being redone.
- The write that commits a redo also takes it off the list. After each request, the log has just the
  listed transactions and the drafts that the server has.
- A redo that succeeds has made all of the edits. Your commit never has its text in place of a different
  edit that you had missing.
- A refused redo changes no copy, claim, grant or edit. It's then missing, unless it was a repeat.

Two more rules are checked on every redo, and the program stops if either fails. A redo overwrites no
later commit, and it's never refused once it has begun to make its edits.

**Recovering**

Recovery goes by the part of the log that it can read, so none of this shows that a damaged log has
lost no commit, or half of one.
- It writes only records that the log committed, never over newer ones, and leaves other slots alone.
- It keeps each commit in the log until its page's file has that commit or a later one, and the pages'
  folder has been synced.
- It lists each of the log's drafts once, in one transaction for each client, and none that's already in
  its page. The transactions that were listed stay as they are.

**The files**
- A page, the log and the log's mark read back as they were written, and one page's file can't pass for
  another's. But a log that needs a transaction's number above 2^63 - 1 is refused.
- Whatever a crash leaves at the end of the log, reading it finds every whole write or refuses the log.
  If the crash left zeros, it finds them all. That recovery then uses those writes is only tested.
- No damage can make the program crash as it decodes a page or replays the log, and a replay always ends.

## What's only tested
`stet test --thorough --scripts` tries these.

- **Kills, power cuts and failing disks.** A confirmed commit survives, no commit is half kept, and the
  store opens afterwards. The abandoned list and its numbers last across `kill server`, and from one run
  to the next. The tests use a simulated disk that fails at each file operation, and a real `kill -9`.
- **That the parts work together.** Random scripts of three clients, with late copies, kills and
  checkpoints, are compared with a plain model. That checks that each line reaches its client, that
  a claim brings the latest commit, that the server accepts a client's edits and saves a returned
  copy's commits, and that an aborted edit never gets into a later commit.
- **Refusals.** The same model checks that a redo or a release is refused only for the reasons above,
  and that a refused commit, redo or release names the right one. It also checks the bytes that a redo
  reserves, and the order of the transactions' numbers.
- **Damage.** The checksums notice it. A log with an overwritten end is refused, or else keeps each
  commit whole or not at all. `show` prints just the pages that aren't damaged, and names the rest.
- **Text.** Any text is the same after a kill, and `put-quoted` reads back whatever `show` prints.
- **The store's folder.** A run keeps other commands out, and keeps to its store if that's moved. Older
  versions' stores still open, and a checkpoint frees the room of edits that have left the list.
- **What the commands print,** including the examples above, and the ways to copy a store and to dismiss
  everything.

## Reading the code
A commit only writes to the log, STORE/log. A page's file, STORE/pages/N, changes when a copy brings
back a record whose version and value are the ones that were last committed, or when the page is
rebuilt. Nothing uncommitted is saved in a page, so nothing is ever undone. STORE/log.mark says how much
of the log the pages rely on, and a log that can't be read that far is refused.

Start with src/shared_page.stet. `stet doc FILE --code` prints a file without its proofs.

| In src/ | What's there |
|-|-|
| shared_page.stet, page.stet | The rules for claims, grants and merging, and a page's layout |
| server.stet, active_pages.stet | The server's requests, and the pages that it has in memory |
| client.stet, client_redo.stet, attempts.stet | A client, its redo, and the rule on missing edits |
| history.stet, event_log.stet, log_file.stet | What the log's events mean, and how they're written |
| log_mark.stet | The rule that keeps damage from leaving half of a commit |
| store.stet, findings.stet | The folder's files, and what its log says |
| recovery.stet, inspection.stet | What a run does with that, and what `show` and `abandoned` do |
| script.stet, simulation.stet | Reading a script's lines, and carrying them out |
| refusal.stet, wording.stet | Every reason to refuse a step, and how things are put into words |
| tests/ | The tests of each rule, by subject, and their helpers |
| model.tests, simulation.tests | The plain model, and the comparison with it |

Each module's own tests are beside it, and the scripts in test/ run the built program. NOTES.md has the
rules that must always hold, and the smaller ones that aren't given here.
