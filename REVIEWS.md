# Reviews

## 2027-01-09, at 5769f09
One bug, which takes damage to the log's file. No script or kill alone lost a commit or gave a wrong
answer.

### Bug: damage to the log's last two writes keeps half of a confirmed commit
Ann moves 10 from one page to another. One page comes back, the run is killed, and then four bytes
near the end of the 261-byte log are overwritten:

    (cat <<'END'; sleep 2) | timeout -s KILL 1 tmp/main run db
    ann: fetch 0
    ann: fetch 1
    ann: claim 0 0
    ann: claim 1 0
    ann: reserve 0 3
    ann: reserve 1 3
    ann: put 0 0 100
    ann: put 1 0 100
    ann: commit
    ann: claim 0 0
    ann: claim 1 0
    ann: put 0 0 90
    ann: put 1 0 110
    ann: commit
    ann: return 0
    END
    printf XXXX | dd of=db/log bs=1 seek=232 conv=notrunc
    tmp/main run db < /dev/null
    tmp/main show db

**The right answer** is `the store's log is damaged`, with exit code 3. NOTES.md says that a damaged
log is refused, except that its last write is dropped, "unless it's a commit that a page already has".
Here two writes are damaged, and page 0 has the commit. Rule 5 says that a commit is never half kept.
README.md's limit is for files that are cut or removed, and this one keeps its length. Overwriting
only the first two of those bytes, or only the last two, is refused as it should be.

**What it did:** the run said `dropped an unfinished write at the end of the log`, as after any
crash, exited with 0, and replaced the log. The 110 is gone, and `abandoned` lists nothing:

    page 0 slot 0 v2 "90"
    page 1 slot 0 v1 "100"

Zeroing the log's last 32 or 100 bytes gives the same two records. Zeroing its last 200 loses both
commits on page 1, with the same warning. The commit's own write is just 27 bytes, so a bad sector at
the end of a log would nearly always reach the write before it too.

### For the owner to decide
README.md or NOTES.md names or allows each of these. I tried each, and it could hurt a user.
- **A cut log or a removed page loses commits without a word.** In place of the `dd` above, try
  `truncate -s 147 db/log`. `show` prints 90 and 100, and exits with 0. If db/pages/0 is removed after
  a recovery, `show` just leaves that page out.
- **Damage to the last write alone takes back a confirmed commit** that no page has yet. That's
  reported, and its edits are listed as abandoned.
- **A redo can make good a missing edit with an older text.** Ann puts `draft`, sends it, and puts
  `final` in the same record. After `kill server`, her `redo 1` and `commit` both succeed, and commit
  `draft`. The only sign is the kill's `with 1 edit never sent`. Had the unsent edit been to another
  record, her commit would have been refused.
- **An edited record can't be released,** so a client who has already written over the wrong record
  still has to abort all of her work. This is the open question in NOTES.md.

### What else I tried
- A model of my own, written from README.md and NOTES.md, against the built program: 4,000 stores of
  three runs each, and 2.5 million answers. It covered releases, redos, dismissals, full pages, late
  copies, checkpoints and kills, and agreed throughout.
- 500 real `kill -9`s during four-page commits, checkpoints and recoveries. No confirmed commit was
  lost or half kept, and no number changed. A killed checkpoint's temporary file is cleared away.
- A small log cut at every length, and with one bit changed in each byte. Each changed bit was refused.
- A store that's moved or removed during a run, a log that's replaced, links, a store inside a store,
  a second command, a limit on file size, and closed or full streams.
- Odd text (byte-order marks, CR, NUL, surrogates, direction marks), `release` with wrong operands,
  and a number of 100 million digits.
- Thirteen kinds of script at sizes of 5,000 and 20,000. The slowest took 5 s, for 20,000 clients with
  grants on one page, where the time grows with the square of their number. An abandoned transaction
  of 100,000 full pages (333 MB) was redone in 7 s. These stores were on a RAM disk.

I didn't try real power cuts.

## 2027-01-09, at 75c3dd8
No new bug. The code is the same as above, and that review's bug still happens as it's written there.

### For the owner to decide
README.md or NOTES.md names or allows each of these. I tried each, and it could hurt a user.
- **One damaged page can shut the whole store.** Commit and return a record on each of pages 0, 1 and
  2, kill the run, and change one byte of db/pages/1. Every later `run` exits with 3, even one that
  only wants page 2, and `show` stops after page 0. So no command prints page 2, which is whole. If the
  run had ended by itself, a later one can use page 2, but `show` still stops short of it.
- **A command that only reads the store can keep a run out.** `abandoned db | sed … | run db` is the
  plain way to dismiss or redo everything, and it failed 98 times in 200 with `the store is in use`.
  In 74 of those the run was refused. In the other 24 `abandoned` was, so the run got an empty script,
  and the pipeline exited with 0. Saving the list in a file first avoids it.
- **Saying `redo 1` twice loses her whole transaction.** The first succeeds, and the second is refused
  and is then missing. She can't make it good, since she has already edited those records, so her
  `commit` aborts. Each refusal is reported.

### What I tried
- A fault at each system call of the built program, but for those that set up its memory and signals:
  EIO once and from then on, ENOSPC, EINTR, SIGKILL and SIGTERM. That's 6,558 runs of a script that
  recovers a killed store, and then commits, returns, redoes, dismisses, aborts, checkpoints and kills.
  Each store had every step that had been answered, had no commit in part, and recovered. No run
  exited with 0 without giving all of its answers. The only panics were the runtime's own, when
  `getrandom` or `fcntl` was made to fail.
- The order of the real writes, renames and syncs, from making a store three new folders deep. No
  answer was printed, and no file renamed, while anything earlier was unsynced.
- 600 stores written and killed by builds of 1fedba5 and 4dea7b4, which gave no numbers. Each opened
  with the same records and abandoned edits, and the old build then refused it, as README.md says.
  I tried a redo of each of their 16,521 transactions, in random order. 4,338 were committed, and none
  overwrote a later commit. The rest were refused for a changed record or a full page.
- Every Unicode character through `put-quoted`, `show` and back again. Also 20,000 strings made of
  pieces of escapes, such as `\\ud800`, which were taken or refused just as Python's reading of them
  says that they should be.
- Scripts from a FIFO, a link, a pipe that doesn't block, a partly read file and the store's own
  folder. The program piped into itself, and its output added to its own script. Stores at odd paths,
  and in folders that have someone else's `log` or `pages`. 600 checkpoints and restarts with a limit
  of 24 open files.
- Ten kinds of script on a real disk, at sizes of 2,000 and 8,000. Each took under 9 s, but for 8,000
  `kill server`s that each abandon an edit. Those took 34 s, since each one rewrites the list.
- A log of 2.3 GB, with 700,000 abandoned edits. It was listed in 16 s, and a run that redid one of
  its transactions took 34 s and 11 GB of memory. On a RAM disk, commits to 200,000 pages took 13 s,
  and 1.8 GB if no copy came back.

I didn't try real power cuts either, or a store that its user may only read.
