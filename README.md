# pagemerge

A page server whose clients edit different records on their own copies of a page. The server merges
the copies slot by slot, and after a kill it rebuilds pages from the clients' log entries and lists
the edits that were abandoned. The store is a folder of files, and a script plays the clients.

Build it with `stet build`, which writes tmp/main. Then try this:

    tmp/main run /tmp/shop <<'END'
    ann: fetch 0
    bob: fetch 0
    ann: claim 0 0
    ann: reserve 0 20
    ann: put 0 0 apples
    ann: commit
    bob: claim 0 1
    bob: reserve 0 20
    bob: put 0 1 pears
    bob: commit
    ann: return 0
    # Bob's copy is older than Ann's commit, and has his record where hers has the apples.
    bob: return 0
    bob: claim 0 1
    bob: put 0 1 plums
    bob: send
    kill bob
    END
    tmp/main show /tmp/shop
    tmp/main abandoned /tmp/shop

The run answers each line. Bob's copy gets `page 0: merged slot 1; ignored outdated slot 0`, and the
last two commands print:

    page 0 slot 0 v1 "apples"
    page 0 slot 1 v1 "pears"
    abandoned by bob: page 0 slot 1 v2 "plums"

## Commands
| Command | What it does |
|-|-|
| `run STORE [SCRIPT]` | Creates or recovers the store, and runs the script, or standard input |
| `show STORE` | Prints every committed record |
| `abandoned STORE` | Prints every edit that was sent, but never committed or aborted |

The exit code is 1 if a step was refused, which doesn't stop the run, and 2 for a line or an argument
that can't be read, which does. It's 3 if the store is missing, damaged or in use, or a write failed.

## Scripts
Pages are numbered from 0 to 4294967295, and start empty. Each has slots 0 to 63, which share 3,312
bytes. A client begins when it's first named. A line that starts with # is a comment.

| Line | What happens |
|-|-|
| `ann: fetch PAGE` | Ann gets a copy of the page's committed records, and keeps her own edits |
| `ann: claim PAGE SLOT` | The record is hers until she commits or aborts, and is updated in her copy |
| `ann: reserve PAGE BYTES` | She's granted that many more free bytes, which she needs to grow records |
| `ann: put PAGE SLOT TEXT` | She writes the rest of the line to her copy, and makes a log entry |
| `ann: delete PAGE SLOT` | She deletes the record in the same way |
| `ann: rearrange PAGE SLOT...` | She packs her copy, with any slots that are named first |
| `ann: look PAGE` | Prints her copy, with each record's offset |
| `ann: send` | Her new log entries are saved in the server's log |
| `ann: commit` | She sends any that remain, and her edits on all pages are committed together |
| `ann: abort` | Her edits are dropped |
| `ann: return PAGE` | The server merges her copy, which she keeps |
| `ann: post PAGE LABEL` | Her copy, as it is now, is held up on its way to the server |
| `deliver LABEL` | That copy arrives. It can do so many times, and after any kill |
| `show PAGE` | Prints the merged page, the commits that await a copy, the claims and the grants |
| `abandoned` | Prints the abandoned edits |
| `checkpoint` | The server shortens its log, as it also does by itself |
| `kill ann`, `kill server` | It loses all that it had in memory, and the server recovers |

## How it works
A commit only writes to the log, STORE/log. A page's file, STORE/pages/N, changes when a copy brings
back a record whose version and value are the ones that were last committed. If no copy does,
recovery redoes the edit from the log. Nothing uncommitted is saved in a page, so nothing is undone.

To read the code, start with the rules in src/shared_page.stet. src/page.stet has the slotted page,
src/server.stet and src/client.stet the two sides, and src/store.stet the recovery.

## What's proved
These hold for each page in the server's memory, whatever a client sends:
- No returned copy changes what's committed, or puts an older record over a newer one.
- A merge takes exactly those records of a copy that are the latest committed ones. Two copies give
  the same page in either order, and a repeat changes nothing.
- All outstanding grants fit in the page together, even beside the largest version of each record.
- Nobody can claim or change a record that another client has claimed, and a commit commits only
  that client's own entries.

Also, rearranging a copy keeps every record, and writing one record leaves the others alone. Decoding
a damaged page's image, or splitting a damaged log into frames, can't crash the program.

## What's only tested
- That the server applies those rules to the right pages and saves them, and all that clients do.
  Random interleavings of three clients, late copies and kills are compared with a plain model.
- Recovery: a confirmed commit survives, no commit is half kept, and abandoned edits are listed. Tests
  try a kill, a power cut and a disk failure at each file operation, and a real `kill -9`.
- That pages and the log read back as they were written, and that their checksums notice damage.

That a client's copy has room for what it was granted is checked at run time.
