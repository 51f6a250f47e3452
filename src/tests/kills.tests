// A kill loses no commit, and lists what was sent and not committed as abandoned.
import server/scenarios { CommandResult, run_command, write_file }
import ./helpers/commands {
  answers_of, failure, kept_record, kill_run, lost_edit, recovery_report, script_of, start_run,
  two_edits, with_tool,
}
import ./helpers/sessions { expect_session }

test "a kill rebuilds what was committed, and abandons the rest" {
  victim = each("ann", "server")
  aftermath = if victim == "ann" {
    ("ann: killed, with 1 edit never sent", "")
  } else {
    ("server: killed and restarted", "\nann: lost its claims and grants, with 1 edit never sent")
  }

  refusal = if victim == "ann" {
    "nothing is claimed or reserved"
  } else {
    "the edit of page 7 slot 0 is missing, so the transaction is aborted"
  }

  expect_session("""
    > ann: fetch 7
    ann: fetched page 7
    > ann: claim 7 0
    ann: claimed page 7 slot 0 empty
    > ann: reserve 7 4
    ann: holds a grant of 4 bytes on page 7
    > ann: put 7 0 kept
    ann: wrote page 7 slot 0
    > ann: commit
    ann: committed 1 record
    > ann: claim 7 0
    ann: claimed page 7 slot 0 v1 "kept"
    > ann: reserve 7 1
    ann: holds a grant of 1 byte on page 7
    > ann: put 7 0 lost
    ann: wrote page 7 slot 0
    > ann: send
    ann: sent 1 log entry
    > ann: post 7 late
    ann: posted page 7 as late
    > ann: delete 7 0
    ann: deleted page 7 slot 0
    > checkpoint
    server: wrote a checkpoint
    > show 7
    server: page 7 has 3,307 free bytes
      slot 0 empty, awaiting v1 "kept", claimed by ann, uncommitted v2 "lost"
      ann has 1 granted byte left
    > kill {victim}
    {aftermath.0}
    server: rebuilt page 7 slot 0 from the log
    server: abandoned by ann in transaction 1: page 7 slot 0 v2 "lost"{aftermath.1}
    > ann: commit
    ann: refused: {refusal}
    > deliver late
    server: page 7: ignored uncommitted slot 0
    > show 7
    server: page 7 has 3,308 free bytes
      slot 0 v1 "kept"
    > abandoned
    server: 1 abandoned edit
      abandoned by ann in transaction 1: page 7 slot 0 v2 "lost"
    """)
}

test "a run's commits and abandoned edits outlast it" with scenarios {
  with_tool(() => {
    outcome = run_command("run db script")
    expect outcome.exit_code == 0 and outcome.stdout.contains(recovery_report)
    expect run_command("run db") == CommandResult {}
    expect run_command("show db") == CommandResult { stdout: kept_record }
    expect run_command("abandoned db") == CommandResult { stdout: lost_edit }
  })
}

test "a killed run is recovered by the next one" with scenarios {
  with_tool(() => {
    process = start_run(two_edits, "ann: sent")
    expect run_command("show db") == failure(3, "the store is in use")

    kill_run(process)
    expect run_command("show db") == CommandResult { stdout: kept_record }
    expect run_command("abandoned db") == CommandResult { stdout: lost_edit }
    expect run_command("run db") == CommandResult { stdout: recovery_report }
  })
}

test "a line that can't be read ends the run as a kill would" with scenarios {
  with_tool(() => {
    transcript = """
      > ann: fetch 0
      ann: fetched page 0
      > ann: claim 0 0
      ann: claimed page 0 slot 0 empty
      > ann: reserve 0 4
      ann: holds a grant of 4 bytes on page 0
      > ann: put 0 0 kept
      ann: wrote page 0 slot 0
      > ann: commit
      ann: committed 1 record
      > ann: claim 0 0
      ann: claimed page 0 slot 0 v1 "kept"
      > ann: put 0 0 lost
      ann: wrote page 0 slot 0
      > ann: send
      ann: sent 1 log entry
      > ann: delete 0 0
      ann: deleted page 0 slot 0
      > ann: claim 0 64
      > ann: commit
      server: rebuilt page 0 slot 0 from the log
      server: abandoned by ann in transaction 1: page 0 slot 0 v2 "lost"
      ann: lost its claims and grants, with 1 edit never sent
      """
    expect run_command("run db", input: script_of(transcript)) == CommandResult {
      ..failure(2, "line 10: a slot is a number from 0 to 63"),
      stdout: answers_of(transcript),
    }

    // The log is whole, so it doesn't need its mark.
    write_file("db/log.mark", "not a mark\n")
    expect run_command("abandoned db") == CommandResult { stdout: lost_edit }

    write_file("db/log", "not a log\n")
    expect run_command("show db") == failure(3, "the store's log is damaged")
  })
}
