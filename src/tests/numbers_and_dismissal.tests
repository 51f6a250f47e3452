// An abandoned transaction keeps its number, and stays listed until it's redone or dismissed.
import system { FakeDisk }
import server/scenarios { run_command }
import /src/simulation { Simulation }
import ./helpers/commands { with_tool }
import ./helpers/sessions { abandoned_transfer, expect_session, open_transfer, play }

test "a dismissed transaction changes no record, and its number isn't given again" {
  expect_session(
    """
      > dismiss 01
      server: dismissed transaction 1
      > dismiss 1
      server: refused: transaction 1 isn't listed
      > dismiss 100000000000000000000
      server: refused: transaction 100000000000000000000 isn't listed
      > checkpoint
      server: wrote a checkpoint
      > kill server
      server: killed and restarted
      > abandoned
      server: 0 abandoned edits
      > ann: claim 0 0
      ann: claimed page 0 slot 0 v1 "100"
      > ann: delete 0 0
      ann: deleted page 0 slot 0
      > ann: send
      ann: sent 1 log entry
      > kill ann
      ann: killed
      server: abandoned by ann in transaction 2: page 0 slot 0 v2 deleted
      """,
    setup: abandoned_transfer,
  )
}

test "each kill's transactions are numbered, and leave the list once they're redone or dismissed" {
  expect_session(
    """
      > kill bob
      bob: killed
      server: abandoned by bob in transaction 1: page 0 slot 0 v2 "90"
      server: abandoned by bob in transaction 1: page 0 slot 1 v2 "105"
      > bob: fetch 7
      bob: fetched page 7
      > bob: claim 7 2
      bob: claimed page 7 slot 2 empty
      > bob: reserve 7 4
      bob: holds a grant of 4 bytes on page 7
      > bob: put 7 2 note
      bob: wrote page 7 slot 2
      > bob: send
      bob: sent 1 log entry
      > ann: fetch 1
      ann: fetched page 1
      > ann: claim 1 0
      ann: claimed page 1 slot 0 empty
      > ann: reserve 1 1
      ann: holds a grant of 1 byte on page 1
      > ann: put 1 0 x
      ann: wrote page 1 slot 0
      > ann: claim 0 5
      ann: claimed page 0 slot 5 empty
      > ann: reserve 0 1
      ann: holds a grant of 1 byte on page 0
      > ann: put 0 5 y
      ann: wrote page 0 slot 5
      > ann: send
      ann: sent 2 log entries
      > kill server
      server: killed and restarted
      server: abandoned by ann in transaction 2: page 0 slot 5 v1 "y"
      server: abandoned by ann in transaction 2: page 1 slot 0 v1 "x"
      server: abandoned by bob in transaction 3: page 7 slot 2 v1 "note"
      ann: lost its claims and grants
      bob: lost its claims and grants
      > cat: redo 3
      cat: redid 1 edit of transaction 3
      > cat: redo 1
      cat: redid 2 edits of transaction 1
      > show 0
      server: page 0 has 3,306 free bytes
        slot 0 v1 "100", claimed by cat
        slot 1 v1 "95", claimed by cat
        cat has 1 granted byte left
      > dismiss 1
      server: refused: cat is redoing transaction 1
      > cat: put 7 2 memo
      cat: wrote page 7 slot 2
      > cat: commit
      cat: committed 3 records
      server: transaction 1 is redone
      server: transaction 3 is redone
      > cat: return 0
      server: page 0: merged slots 0, 1
      > kill server
      server: killed and restarted
      server: rebuilt page 7 slot 2 from the log
      > abandoned
      server: 2 abandoned edits
        abandoned by ann in transaction 2: page 0 slot 5 v1 "y"
        abandoned by ann in transaction 2: page 1 slot 0 v1 "x"
      > cat: redo 1
      cat: refused: transaction 1 isn't listed
      > cat: commit
      cat: refused: redo 1 is missing, so the transaction is aborted
      > dismiss 2
      server: dismissed transaction 2
      > dismiss 2
      server: refused: transaction 2 isn't listed
      > checkpoint
      server: wrote a checkpoint
      > kill server
      server: killed and restarted
      > abandoned
      server: 0 abandoned edits
      > cat: claim 0 0
      cat: claimed page 0 slot 0 v2 "90"
      > cat: delete 0 0
      cat: deleted page 0 slot 0
      > cat: send
      cat: sent 1 log entry
      > kill cat
      cat: killed
      server: abandoned by cat in transaction 4: page 0 slot 0 v3 deleted
      """,
    setup: open_transfer,
  )
}

test "an unlisted number is refused, and a second number ends the run" with scenarios {
  with_tool(() => {
    outcome = run_command("run db", input: "dismiss 0\nann: redo 1 2\nabandoned\n")
    expect outcome.stdout == "server: refused: transaction 0 isn't listed\n"
    expect outcome.exit_code == 2 and outcome.stderr.contains("line 2")
  })
}

// Looks only in the store, since the fake disk also keeps replaced files that no longer have a
// name.
fn files_with(files: Map<Text, List<u8>>, text: Str) -> List<Text> {
  files.filter((path, contents) => path.starts_with("db/") and contents.contains(text)).keys()
}

test "after a checkpoint, edits that have left the list take no room"
    with Fs, Disk, FileInfo, FileControl = FakeDisk.new() {
  var world = Simulation.start("db").0
  play(edit world, "{open_transfer}\nbob: reserve 0 3\nbob: put 0 0 plums\nbob: send\nkill bob")
  play(edit world, each("dismiss 1", "ann: redo 1\nann: put 0 0 pears\nann: commit"))
  expect files_with(Fs.files, "plums") == ["db/log"]

  play(edit world, "checkpoint")
  expect files_with(Fs.files, "plums") == []
}
