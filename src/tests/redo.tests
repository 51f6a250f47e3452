// A redo takes in all of an abandoned transaction or none, and never overwrites a later commit.
import server/scenarios { CommandResult, run_command }
import ./helpers/commands { with_tool }
import ./helpers/sessions { abandoned_transfer, expect_session, open_transfer }

test "a redo is refused after any later commit, and is then missing" {
  expect_session(
    """
      > kill bob
      bob: killed
      server: abandoned by bob in transaction 1: page 0 slot 0 v2 "90"
      server: abandoned by bob in transaction 1: page 0 slot 1 v2 "105"
      > cat: fetch 0
      cat: fetched page 0
      > cat: claim 0 0
      cat: claimed page 0 slot 0 v1 "100"
      > ann: redo 1
      ann: refused: cat has claimed page 0 slot 0
      > cat: claim 0 1
      cat: claimed page 0 slot 1 v1 "95"
      > cat: put 0 1 95
      cat: wrote page 0 slot 1
      > cat: commit
      cat: committed 1 record
      > cat: claim 0 0
      cat: claimed page 0 slot 0 v1 "100"
      > ann: redo 1
      ann: refused: page 0 slot 1 has changed since it was abandoned
      > ann: redo 9
      ann: refused: transaction 9 isn't listed
      > show 0
      server: page 0 has 3,307 free bytes
        slot 0 v1 "100", claimed by cat
        slot 1 v1 "95", awaiting v2 "95"
      > ann: claim 0 2
      ann: claimed page 0 slot 2 empty
      > ann: reserve 0 4
      ann: holds a grant of 4 bytes on page 0
      > ann: put 0 2 done
      ann: wrote page 0 slot 2
      > ann: commit
      ann: refused: redo 1 is missing, so the transaction is aborted
      > ann: redo 1
      ann: refused: page 0 slot 1 has changed since it was abandoned
      > ann: put 0 3 x
      ann: refused: claim that record first
      > ann: commit
      ann: refused: the edit of page 0 slot 3 is missing, so the transaction is aborted
      > ann: redo 9
      ann: refused: transaction 9 isn't listed
      > ann: abort
      ann: aborted
      > ann: abort
      ann: refused: nothing is claimed or reserved
      > abandoned
      server: 2 abandoned edits
        abandoned by bob in transaction 1: page 0 slot 0 v2 "90"
        abandoned by bob in transaction 1: page 0 slot 1 v2 "105"
      > kill server
      server: killed and restarted
      server: rebuilt page 0 slot 1 from the log
      cat: lost its claims and grants
      """,
    setup: open_transfer,
  )
}

test "a redo reserves just what its grants lack, and takes nothing if one page is too full" {
  expect_session("""
    > bob: fetch 0
    bob: fetched page 0
    > bob: fetch 1
    bob: fetched page 1
    > bob: claim 0 0
    bob: claimed page 0 slot 0 empty
    > bob: claim 1 0
    bob: claimed page 1 slot 0 empty
    > bob: reserve 0 50
    bob: holds a grant of 50 bytes on page 0
    > bob: reserve 1 50
    bob: holds a grant of 50 bytes on page 1
    > bob: put 0 0 apples
    bob: wrote page 0 slot 0
    > bob: put-quoted 1 0 " pears\\n"
    bob: wrote page 1 slot 0
    > bob: send
    bob: sent 2 log entries
    > kill bob
    bob: killed
    server: abandoned by bob in transaction 1: page 0 slot 0 v1 "apples"
    server: abandoned by bob in transaction 1: page 1 slot 0 v1 " pears\\n"
    > cat: fetch 1
    cat: fetched page 1
    > cat: reserve 1 3307
    cat: holds a grant of 3,307 bytes on page 1
    > ann: redo 1
    ann: refused: page 1 has only 5 free bytes
    > show 0
    server: page 0 has 3,312 free bytes
    > ann: return 0
    ann: refused: fetch page 0 first
    > ann: fetch 1
    ann: fetched page 1
    > ann: reserve 1 4
    ann: holds a grant of 4 bytes on page 1
    > ann: redo 1
    ann: refused: page 1 has only 1 free byte
    > cat: abort
    cat: aborted
    > ann: redo 1
    ann: redid 2 edits of transaction 1
    > ann: send
    ann: sent 2 log entries
    > show 0
    server: page 0 has 3,306 free bytes
      slot 0 empty, claimed by ann, uncommitted v1 "apples"
      ann has 0 granted bytes left
    > show 1
    server: page 1 has 3,305 free bytes
      slot 0 empty, claimed by ann, uncommitted v1 " pears\\n"
      ann has 0 granted bytes left
    > ann: commit
    ann: committed 2 records
    server: transaction 1 is redone
    > abandoned
    server: 0 abandoned edits
    > kill server
    server: killed and restarted
    server: rebuilt page 0 slot 0 from the log
    server: rebuilt page 1 slot 0 from the log
    """)
}

test "a killed redo is listed under a new number, and only one of the two can be committed" {
  expect_session(
    """
      > kill server
      server: killed and restarted
      server: abandoned by bob in transaction 1: page 0 slot 0 v2 "90"
      server: abandoned by bob in transaction 1: page 0 slot 1 v2 "105"
      bob: lost its claims and grants
      > bob: redo 1
      bob: redid 2 edits of transaction 1
      > bob: send
      bob: sent 2 log entries
      > kill server
      server: killed and restarted
      server: abandoned by bob in transaction 2: page 0 slot 0 v2 "90"
      server: abandoned by bob in transaction 2: page 0 slot 1 v2 "105"
      bob: lost its claims and grants
      > bob: redo 1
      bob: redid 2 edits of transaction 1
      > bob: redo 2
      bob: refused: bob has already edited page 0 slot 0
      > bob: commit
      bob: refused: redo 2 is missing, so the transaction is aborted
      > abandoned
      server: 4 abandoned edits
        abandoned by bob in transaction 1: page 0 slot 0 v2 "90"
        abandoned by bob in transaction 1: page 0 slot 1 v2 "105"
        abandoned by bob in transaction 2: page 0 slot 0 v2 "90"
        abandoned by bob in transaction 2: page 0 slot 1 v2 "105"
      > bob: redo 2
      bob: redid 2 edits of transaction 2
      > bob: commit
      bob: committed 2 records
      server: transaction 2 is redone
      > bob: redo 1
      bob: refused: page 0 slot 0 has changed since it was abandoned
      > bob: abort
      bob: aborted
      > dismiss 1
      server: dismissed transaction 1
      > abandoned
      server: 0 abandoned edits
      > show 0
      server: page 0 has 3,306 free bytes
        slot 0 v1 "100", awaiting v2 "90"
        slot 1 v1 "95", awaiting v2 "105"
      > kill server
      server: killed and restarted
      server: rebuilt page 0 slots 0, 1 from the log
      """,
    setup: open_transfer,
  )
}

test "repeating a redo is refused, and doesn't stop her commit" {
  expect_session(
    """
      > ann: redo 1
      ann: redid 2 edits of transaction 1
      > ann: redo 1
      ann: refused: ann has already redone transaction 1
      > ann: commit
      ann: committed 3 records
      server: transaction 1 is redone
      > abandoned
      server: 0 abandoned edits
      """,
    setup: "{abandoned_transfer}\nann: fetch 1\nann: claim 1 0\nann: reserve 1 4\nann: put 1 0 mine",
  )
}

test "a redo only counts as repeated while her transaction is open" {
  expect_session(
    """
      > ann: redo 1
      ann: redid 2 edits of transaction 1
      > ann: abort
      ann: aborted
      > ann: redo 1
      ann: redid 2 edits of transaction 1
      > kill server
      server: killed and restarted
      ann: lost its claims and grants, with 2 edits never sent
      > ann: redo 1
      ann: redid 2 edits of transaction 1
      > ann: put 0 0 85
      ann: wrote page 0 slot 0
      > ann: redo 01
      ann: refused: ann has already redone transaction 1
      > ann: commit
      ann: committed 2 records
      server: transaction 1 is redone
      > show 0
      server: page 0 has 3,306 free bytes
        slot 0 v1 "100", awaiting v2 "85"
        slot 1 v1 "95", awaiting v2 "105"
      > ann: redo 1
      ann: refused: transaction 1 isn't listed
      > ann: commit
      ann: refused: redo 1 is missing, so the transaction is aborted
      """,
    setup: abandoned_transfer,
  )
}

test "a later run redoes what an earlier one abandoned, and the number isn't given again"
    with scenarios {
  with_tool(() => {
    _ = run_command("run db script")
    expect run_command("run db", input: "bob: redo 1\nbob: commit\n").exit_code == 0
    expect run_command("show db") == CommandResult { stdout: "page 0 slot 0 v2 \"lost\"\n" }
    expect run_command("abandoned db") == CommandResult {}

    _ = run_command("run db script")
    expect run_command("abandoned db")
      == CommandResult { stdout: "abandoned by ann in transaction 2: page 0 slot 0 v4 \"lost\"\n" }
  })
}
