// A release ends just the claim that it names, and only if that's her own and has no edit.
import server/scenarios { CommandResult, run_command }
import ./helpers/commands { answers_of, script_of, with_tool }
import ./helpers/sessions { abandoned_transfer, expect_session, two_balances }

test "only a claim of her own can be released, and a refusal doesn't stop her commit" {
  expect_session("""
    > ann: release 0 1
    ann: refused: ann hasn't claimed page 0 slot 1
    > ann: fetch 0
    ann: fetched page 0
    > bob: fetch 0
    bob: fetched page 0
    > bob: claim 0 1
    bob: claimed page 0 slot 1 empty
    > ann: reserve 0 6
    ann: holds a grant of 6 bytes on page 0
    > ann: claim 0 2
    ann: claimed page 0 slot 2 empty
    > ann: put 0 2 apples
    ann: wrote page 0 slot 2
    > ann: release 0 1
    ann: refused: ann hasn't claimed page 0 slot 1
    > ann: release 0 3
    ann: refused: ann hasn't claimed page 0 slot 3
    > ann: claim 0 3
    ann: claimed page 0 slot 3 empty
    > ann: release 0 3
    ann: released page 0 slot 3
    > ann: release 0 3
    ann: refused: ann hasn't claimed page 0 slot 3
    > show 0
    server: page 0 has 3,306 free bytes
      slot 1 empty, claimed by bob
      slot 2 empty, claimed by ann
      ann has 6 granted bytes left
    > ann: commit
    ann: committed 1 record
    > bob: release 0 1
    bob: released page 0 slot 1
    > kill server
    server: killed and restarted
    server: rebuilt page 0 slot 2 from the log
    """)
}

test "a release keeps even a grant of 0 bytes, and may leave her with nothing" {
  expect_session("""
    > ann: fetch 0
    ann: fetched page 0
    > ann: claim 0 1
    ann: claimed page 0 slot 1 empty
    > ann: release 0 1
    ann: released page 0 slot 1
    > ann: commit
    ann: refused: nothing is claimed or reserved
    > ann: abort
    ann: refused: nothing is claimed or reserved
    > ann: claim 0 1
    ann: claimed page 0 slot 1 empty
    > ann: reserve 0 0
    ann: holds a grant of 0 bytes on page 0
    > ann: release 0 1
    ann: released page 0 slot 1
    > ann: commit
    ann: committed 0 records
    > bob: fetch 0
    bob: fetched page 0
    > bob: reserve 0 20
    bob: holds a grant of 20 bytes on page 0
    > bob: claim 0 2
    bob: claimed page 0 slot 2 empty
    > bob: release 0 2
    bob: released page 0 slot 2
    > show 0
    server: page 0 has 3,292 free bytes
      bob has 20 granted bytes left
    > ann: claim 0 1
    ann: claimed page 0 slot 1 empty
    > ann: release 0 1
    ann: released page 0 slot 1
    > kill server
    server: killed and restarted
    bob: lost its claims and grants
    """)
}

test "a release keeps her other claims, and a new claim brings the latest commit" {
  expect_session("""
    > ann: fetch 0
    ann: fetched page 0
    > bob: fetch 0
    bob: fetched page 0
    > ann: claim 0 1
    ann: claimed page 0 slot 1 empty
    > ann: claim 0 2
    ann: claimed page 0 slot 2 empty
    > ann: release 0 1
    ann: released page 0 slot 1
    > bob: claim 0 2
    bob: refused: ann has claimed that record
    > bob: claim 0 1
    bob: claimed page 0 slot 1 empty
    > bob: reserve 0 5
    bob: holds a grant of 5 bytes on page 0
    > bob: put 0 1 pears
    bob: wrote page 0 slot 1
    > bob: commit
    bob: committed 1 record
    > ann: claim 0 1
    ann: claimed page 0 slot 1 v1 "pears"
    > ann: put 0 1 figs
    ann: wrote page 0 slot 1
    > ann: commit
    ann: committed 1 record
    > ann: return 0
    server: page 0: merged slot 1
    """)
}

test "a released record can be redone, and her sent edits are still abandoned by a kill" {
  expect_session("""
    > bob: fetch 0
    bob: fetched page 0
    > bob: claim 0 1
    bob: claimed page 0 slot 1 empty
    > bob: reserve 0 5
    bob: holds a grant of 5 bytes on page 0
    > bob: put 0 1 plums
    bob: wrote page 0 slot 1
    > bob: send
    bob: sent 1 log entry
    > kill bob
    bob: killed
    server: abandoned by bob in transaction 1: page 0 slot 1 v1 "plums"
    > ann: fetch 0
    ann: fetched page 0
    > ann: claim 0 1
    ann: claimed page 0 slot 1 empty
    > ann: claim 0 2
    ann: claimed page 0 slot 2 empty
    > ann: reserve 0 6
    ann: holds a grant of 6 bytes on page 0
    > ann: put 0 2 apples
    ann: wrote page 0 slot 2
    > ann: send
    ann: sent 1 log entry
    > cat: redo 1
    cat: refused: ann has claimed page 0 slot 1
    > ann: release 0 1
    ann: released page 0 slot 1
    > cat: redo 1
    cat: redid 1 edit of transaction 1
    > checkpoint
    server: wrote a checkpoint
    > kill ann
    ann: killed
    server: abandoned by ann in transaction 2: page 0 slot 2 v1 "apples"
    > cat: commit
    cat: committed 1 record
    server: transaction 1 is redone
    > abandoned
    server: 1 abandoned edit
      abandoned by ann in transaction 2: page 0 slot 2 v1 "apples"
    > kill server
    server: killed and restarted
    server: rebuilt page 0 slot 1 from the log
    """)
}

test "an edited record isn't released, whether or not the edit was sent, and is still committed" {
  edits = each(
    "ann: claim 0 0\nann: put 0 0 90",
    "ann: claim 0 0\nann: put 0 0 90\nann: send",
    "ann: claim 0 0\nann: put 0 0 90\nann: send\ncheckpoint",
  )
  expect_session(
    """
      > ann: release 0 0
      ann: refused: ann has already edited page 0 slot 0
      > bob: claim 0 0
      bob: refused: ann has claimed that record
      > ann: commit
      ann: committed 1 record
      > bob: claim 0 0
      bob: claimed page 0 slot 0 v2 "90"
      """,
    setup: "{two_balances}\nbob: fetch 0\n{edits}",
  )
}

test "a release can't take a redo apart" {
  expect_session(
    """
      > ann: release 0 1
      ann: refused: ann has already edited page 0 slot 1
      > ann: commit
      ann: committed 2 records
      server: transaction 1 is redone
      """,
    setup: "{abandoned_transfer}\nann: redo 1",
  )
}

test "a refused edit is still missing once its record is released" {
  expect_session(
    """
      > ann: put 0 1 105
      ann: refused: reserve 1 more byte first
      > ann: release 0 1
      ann: released page 0 slot 1
      > ann: commit
      ann: refused: the edit of page 0 slot 1 is missing, so the transaction is aborted
      """,
    setup: "{two_balances}\nann: claim 0 0\nann: claim 0 1\nann: put 0 0 90",
  )
}

test "she keeps her copy of a released record, and returning it erases nothing" {
  expect_session(
    """
      > ann: look 0
      ann: copy of page 0
        slot 0 v1 "100" at offset 0
        slot 1 v1 "95" at offset 3
      > ann: return 0
      server: page 0: ignored outdated slot 0
      > show 0
      server: page 0 has 3,310 free bytes
        slot 0 v2 deleted
        slot 1 v1 "95"
      """,
    setup: """
      {two_balances}
      ann: claim 0 0
      ann: release 0 0
      bob: fetch 0
      bob: claim 0 0
      bob: delete 0 0
      bob: commit
      bob: return 0
      """,
  )
}

test "a record that she claimed by mistake is released, and both clients commit" with scenarios {
  with_tool(() => {
    input = """
      ann: fetch 0
      bob: fetch 0
      bob: claim 0 0
      bob: reserve 0 5
      bob: put 0 0 pears
      bob: commit
      bob: return 0
      ann: reserve 0 6
      ann: claim 0 0
      ann: claim 0 1
      ann: put 0 1 apples
      ann: release 0 0
      show 0
      bob: claim 0 0
      bob: put 0 0 plums
      bob: commit
      ann: commit
      ann: return 0
      bob: return 0

      """
    answers = """
      ann: fetched page 0
      bob: fetched page 0
      bob: claimed page 0 slot 0 empty
      bob: holds a grant of 5 bytes on page 0
      bob: wrote page 0 slot 0
      bob: committed 1 record
      server: page 0: merged slot 0
      ann: holds a grant of 6 bytes on page 0
      ann: claimed page 0 slot 0 v1 "pears"
      ann: claimed page 0 slot 1 empty
      ann: wrote page 0 slot 1
      ann: released page 0 slot 0
      server: page 0 has 3,301 free bytes
        slot 0 v1 "pears"
        slot 1 empty, claimed by ann
        ann has 6 granted bytes left
      bob: claimed page 0 slot 0 v1 "pears"
      bob: wrote page 0 slot 0
      bob: committed 1 record
      ann: committed 1 record
      server: page 0: merged slot 1
      server: page 0: merged slot 0; ignored outdated slot 1

      """
    expect run_command("run db", input: input) == CommandResult { stdout: answers }
    expect run_command("show db")
      == CommandResult { stdout: "page 0 slot 0 v2 \"plums\"\npage 0 slot 1 v1 \"apples\"\n" }
  })
}

test "a release is refused without its claim, and ends the run without its slot" with scenarios {
  with_tool(() => {
    expect run_command("run db", input: "ann: release 0 1\n")
      == CommandResult { exit_code: 1, stdout: "ann: refused: ann hasn't claimed page 0 slot 1\n" }

    outcome = run_command("run db", input: "ann: fetch 0\nann: release 0\nann: claim 0 1\n")
    expect outcome.stdout == "ann: fetched page 0\n"
    expect outcome.exit_code == 2 and outcome.stderr.contains("line 2")
  })
}

test "a record that she has edited stays claimed, and one whose edit was refused doesn't"
    with scenarios {
  with_tool(() => {
    transcript = """
      > ann: fetch 0
      ann: fetched page 0
      > ann: claim 0 0
      ann: claimed page 0 slot 0 empty
      > ann: reserve 0 6
      ann: holds a grant of 6 bytes on page 0
      > ann: put 0 0 apples
      ann: wrote page 0 slot 0
      > ann: release 0 0
      ann: refused: ann has already edited page 0 slot 0
      > ann: send
      ann: sent 1 log entry
      > ann: release 0 0
      ann: refused: ann has already edited page 0 slot 0
      > ann: commit
      ann: committed 1 record
      > ann: claim 0 1
      ann: claimed page 0 slot 1 empty
      > ann: put 0 1 pears
      ann: refused: reserve 5 more bytes first
      > ann: release 0 1
      ann: released page 0 slot 1
      > ann: commit
      ann: refused: the edit of page 0 slot 1 is missing, so the transaction is aborted
      > show 0
      server: page 0 has 3,306 free bytes
        slot 0 empty, awaiting v1 "apples"
      server: rebuilt page 0 slot 0 from the log
      """
    expect run_command("run db", input: script_of(transcript))
      == CommandResult { exit_code: 1, stdout: answers_of(transcript) }
  })
}
