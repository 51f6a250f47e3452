// A record has one holder, and a page's free bytes are shared out by grants.
import server/scenarios { CommandResult, run_command }
import ./helpers/commands { answers_of, script_of, with_tool }
import ./helpers/sessions { expect_session }

test "a refusal says what's in the way" {
  expect_session("""
    > ann: claim 0 0
    ann: refused: fetch page 0 first
    > ann: fetch 0
    ann: fetched page 0
    > ann: put 0 0 text
    ann: refused: claim that record first
    > ann: claim 0 0
    ann: claimed page 0 slot 0 empty
    > ann: put 0 0 text
    ann: refused: reserve 4 more bytes first
    > ann: reserve 0 3300
    ann: holds a grant of 3,300 bytes on page 0
    > bob: fetch 0
    bob: fetched page 0
    > bob: claim 0 0
    bob: refused: ann has claimed that record
    > bob: reserve 0 13
    bob: refused: the page has only 12 free bytes
    > ann: abort
    ann: aborted
    > bob: reserve 0 13
    bob: holds a grant of 13 bytes on page 0
    > deliver nothing
    server: refused: no copy was posted as nothing
    > kill cat
    server: refused: no client is called cat
    """)
}

test "the bytes that a record gives up can't be used or granted until it's merged" with scenarios {
  with_tool(() => {
    transcript = """
      > ann: fetch 0
      ann: fetched page 0
      > ann: claim 0 0
      ann: claimed page 0 slot 0 empty
      > ann: reserve 0 10
      ann: holds a grant of 10 bytes on page 0
      > ann: put 0 0 0123456789
      ann: wrote page 0 slot 0
      > ann: commit
      ann: committed 1 record
      > ann: return 0
      server: page 0: merged slot 0
      > bob: fetch 0
      bob: fetched page 0
      > bob: reserve 0 3303
      bob: refused: the page has only 3,302 free bytes
      > bob: reserve 0 3302
      bob: holds a grant of 3,302 bytes on page 0
      > ann: claim 0 0
      ann: claimed page 0 slot 0 v1 "0123456789"
      > ann: claim 0 1
      ann: claimed page 0 slot 1 empty
      > ann: put 0 0 012
      ann: wrote page 0 slot 0
      > ann: put 0 1 x
      ann: refused: reserve 1 more byte first
      > ann: put-quoted 0 1 ""
      ann: wrote page 0 slot 1
      > ann: commit
      ann: committed 2 records
      > ann: reserve 0 1
      ann: refused: the page has only 0 free bytes
      > show 0
      server: page 0 has 0 free bytes
        slot 0 v1 "0123456789", awaiting v2 "012"
        slot 1 empty, awaiting v1 ""
        bob has 3,302 granted bytes left
      > ann: return 0
      server: page 0: merged slots 0, 1
      > ann: reserve 0 8
      ann: refused: the page has only 7 free bytes
      > ann: reserve 0 7
      ann: holds a grant of 7 bytes on page 0
      > show 0
      server: page 0 has 0 free bytes
        slot 0 v2 "012"
        slot 1 v1 ""
        ann has 7 granted bytes left
        bob has 3,302 granted bytes left
      ann: lost its claims and grants
      bob: lost its claims and grants
      """
    expect run_command("run db", input: script_of(transcript))
      == CommandResult { exit_code: 1, stdout: answers_of(transcript) }
  })
}
