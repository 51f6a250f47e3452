// Copies are merged slot by slot, and only their committed records are taken.
import server/scenarios { CommandResult, run_command, write_file }
import ./helpers/commands { answers_of, script_of, with_tool }
import ./helpers/sessions { expect_session }

test "differently arranged copies are merged, and an old one erases nothing" {
  expect_session("""
    > ann: fetch 0
    ann: fetched page 0
    > bob: fetch 0
    bob: fetched page 0
    > ann: claim 0 0
    ann: claimed page 0 slot 0 empty
    > ann: claim 0 1
    ann: claimed page 0 slot 1 empty
    > ann: reserve 0 20
    ann: holds a grant of 20 bytes on page 0
    > ann: put 0 0 apples
    ann: wrote page 0 slot 0
    > ann: put 0 1 pears
    ann: wrote page 0 slot 1
    > ann: rearrange 0 1
    ann: rearranged page 0
    > ann: look 0
    ann: copy of page 0
      slot 0 v1 "apples" at offset 5
      slot 1 v1 "pears" at offset 0
    > ann: post 0 early
    ann: posted page 0 as early
    > deliver early
    server: page 0: ignored uncommitted slots 0, 1
    > ann: commit
    ann: committed 2 records
    > bob: claim 0 1
    bob: claimed page 0 slot 1 v1 "pears"
    > bob: delete 0 1
    bob: deleted page 0 slot 1
    > bob: commit
    bob: committed 1 record
    > bob: return 0
    server: page 0: merged slot 1
    > deliver early
    server: page 0: merged slot 0; ignored outdated slot 1
    > show 0
    server: page 0 has 3,306 free bytes
      slot 0 v1 "apples"
      slot 1 v2 deleted
    """)
}

test "a copy that was posted early is merged once its record is committed" with scenarios {
  with_tool(() => {
    transcript = """
      > ann: fetch 0
      ann: fetched page 0
      > bob: fetch 0
      bob: fetched page 0
      > ann: claim 0 0
      ann: claimed page 0 slot 0 empty
      > ann: claim 0 1
      ann: claimed page 0 slot 1 empty
      > ann: reserve 0 11
      ann: holds a grant of 11 bytes on page 0
      > ann: put 0 0 apples
      ann: wrote page 0 slot 0
      > ann: put 0 1 pears
      ann: wrote page 0 slot 1
      > ann: rearrange 0 1
      ann: rearranged page 0
      > ann: look 0
      ann: copy of page 0
        slot 0 v1 "apples" at offset 5
        slot 1 v1 "pears" at offset 0
      > bob: claim 0 2
      bob: claimed page 0 slot 2 empty
      > bob: reserve 0 4
      bob: holds a grant of 4 bytes on page 0
      > bob: put 0 2 figs
      bob: wrote page 0 slot 2
      > bob: look 0
      bob: copy of page 0
        slot 2 v1 "figs" at offset 0
      > bob: post 0 early
      bob: posted page 0 as early
      > deliver early
      server: page 0: ignored uncommitted slot 2
      > ann: commit
      ann: committed 2 records
      > bob: commit
      bob: committed 1 record
      > ann: return 0
      server: page 0: merged slots 0, 1
      > deliver early
      server: page 0: merged slot 2; ignored outdated slots 0, 1
      > deliver early
      server: page 0: ignored outdated slots 0, 1
      > show 0
      server: page 0 has 3,297 free bytes
        slot 0 v1 "apples"
        slot 1 v1 "pears"
        slot 2 v1 "figs"
      """
    write_file("shop.txt", "# Two layouts of one page.\n\n{script_of(transcript)}")
    expect run_command("run db shop.txt") == CommandResult { stdout: answers_of(transcript) }
  })
}

test "an aborted edit's late copy is ignored, in the last slot of the last page" with scenarios {
  with_tool(() => {
    transcript = """
      > ann: fetch 4294967295
      ann: fetched page 4294967295
      > ann: claim 4294967295 63
      ann: claimed page 4294967295 slot 63 empty
      > ann: reserve 4294967295 7
      ann: holds a grant of 7 bytes on page 4294967295
      > ann: put 4294967295 63 dropped
      ann: wrote page 4294967295 slot 63
      > ann: post 4294967295 late
      ann: posted page 4294967295 as late
      > ann: abort
      ann: aborted
      > bob: fetch 4294967295
      bob: fetched page 4294967295
      > bob: claim 4294967295 63
      bob: claimed page 4294967295 slot 63 empty
      > bob: reserve 4294967295 4
      bob: holds a grant of 4 bytes on page 4294967295
      > bob: put 4294967295 63 kept
      bob: wrote page 4294967295 slot 63
      > bob: commit
      bob: committed 1 record
      > deliver late
      server: page 4294967295: ignored uncommitted slot 63
      > show 4294967295
      server: page 4294967295 has 3,308 free bytes
        slot 63 empty, awaiting v1 "kept"
      > kill server
      server: killed and restarted
      server: rebuilt page 4294967295 slot 63 from the log
      > deliver late
      server: page 4294967295: ignored uncommitted slot 63
      > deliver never
      server: refused: no copy was posted as never
      > kill cat
      server: refused: no client is called cat
      > show 4294967295
      server: page 4294967295 has 3,308 free bytes
        slot 63 v1 "kept"
      """
    expect run_command("run db", input: script_of(transcript))
      == CommandResult { exit_code: 1, stdout: answers_of(transcript) }
  })
}
