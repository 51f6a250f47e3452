// Copies are merged slot by slot, and only their committed records are taken.
import ./helpers/sessions { expect_session }

test "differently arranged copies are merged, and an old one erases nothing" {
  expect_session("""
    > ann: fetch 0
    ann: fetched page 0
    > bob: fetch 0
    bob: fetched page 0
    > ann: claim 0 0
    ann: claimed page 0 slot 0 empty
    > ann: claim 0 1
    ann: claimed page 0 slot 1 empty
    > ann: reserve 0 20
    ann: holds a grant of 20 bytes on page 0
    > ann: put 0 0 apples
    ann: wrote page 0 slot 0
    > ann: put 0 1 pears
    ann: wrote page 0 slot 1
    > ann: rearrange 0 1
    ann: rearranged page 0
    > ann: look 0
    ann: copy of page 0
      slot 0 v1 "apples" at offset 5
      slot 1 v1 "pears" at offset 0
    > ann: post 0 early
    ann: posted page 0 as early
    > deliver early
    server: page 0: ignored uncommitted slots 0, 1
    > ann: commit
    ann: committed 2 records
    > bob: claim 0 1
    bob: claimed page 0 slot 1 v1 "pears"
    > bob: delete 0 1
    bob: deleted page 0 slot 1
    > bob: commit
    bob: committed 1 record
    > bob: return 0
    server: page 0: merged slot 1
    > deliver early
    server: page 0: merged slot 0; ignored outdated slot 1
    > show 0
    server: page 0 has 3,306 free bytes
      slot 0 v1 "apples"
      slot 1 v2 deleted
    """)
}
