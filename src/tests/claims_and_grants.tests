// A record has one holder, and a page's free bytes are shared out by grants.
import ./helpers/sessions { expect_session }

test "a refusal says what's in the way" {
  expect_session("""
    > ann: claim 0 0
    ann: refused: fetch page 0 first
    > ann: fetch 0
    ann: fetched page 0
    > ann: put 0 0 text
    ann: refused: claim that record first
    > ann: claim 0 0
    ann: claimed page 0 slot 0 empty
    > ann: put 0 0 text
    ann: refused: reserve 4 more bytes first
    > ann: reserve 0 3300
    ann: holds a grant of 3,300 bytes on page 0
    > bob: fetch 0
    bob: fetched page 0
    > bob: claim 0 0
    bob: refused: ann has claimed that record
    > bob: reserve 0 13
    bob: refused: the page has only 12 free bytes
    > ann: abort
    ann: aborted
    > bob: reserve 0 13
    bob: holds a grant of 13 bytes on page 0
    > deliver nothing
    server: refused: no copy was posted as nothing
    > kill cat
    server: refused: no client is called cat
    """)
}
