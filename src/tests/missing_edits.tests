// A commit has its client's last attempted edit of every record, or else it commits nothing.
import ./helpers/sessions { expect_session, two_balances }

test "a transfer isn't committed once half of it has been refused" {
  expect_session(
    """
      > ann: claim 0 0
      ann: claimed page 0 slot 0 v1 "100"
      > ann: claim 0 1
      ann: claimed page 0 slot 1 v1 "95"
      > ann: put 0 0 90
      ann: wrote page 0 slot 0
      > ann: send
      ann: sent 1 log entry
      > ann: put 0 1 105
      ann: refused: reserve 1 more byte first
      > ann: commit
      ann: refused: the edit of page 0 slot 1 is missing, so the transaction is aborted
      > ann: return 0
      server: page 0: nothing to merge
      > show 0
      server: page 0 has 3,307 free bytes
        slot 0 v1 "100"
        slot 1 v1 "95"
      > abandoned
      server: 0 abandoned edits
      """,
    setup: two_balances,
  )
}

test "a transfer isn't committed once a killed server has taken half of it away" {
  expect_session(
    """
      > ann: claim 0 0
      ann: claimed page 0 slot 0 v1 "100"
      > ann: put 0 0 90
      ann: wrote page 0 slot 0
      > ann: send
      ann: sent 1 log entry
      > kill server
      server: killed and restarted
      server: abandoned by ann in transaction 1: page 0 slot 0 v2 "90"
      ann: lost its claims and grants
      > ann: claim 0 1
      ann: claimed page 0 slot 1 v1 "95"
      > ann: reserve 0 1
      ann: holds a grant of 1 byte on page 0
      > ann: put 0 1 105
      ann: wrote page 0 slot 1
      > ann: commit
      ann: refused: the edit of page 0 slot 0 is missing, so the transaction is aborted
      > show 0
      server: page 0 has 3,307 free bytes
        slot 0 v1 "100"
        slot 1 v1 "95"
      > abandoned
      server: 1 abandoned edit
        abandoned by ann in transaction 1: page 0 slot 0 v2 "90"
      """,
    setup: two_balances,
  )
}

test "a refused edit can be made good, and a refused claim or grant makes nothing missing" {
  expect_session(
    """
      > bob: fetch 0
      bob: fetched page 0
      > bob: claim 0 7
      bob: claimed page 0 slot 7 empty
      > ann: claim 0 7
      ann: refused: bob has claimed that record
      > ann: reserve 0 4000
      ann: refused: the page has only 3,307 free bytes
      > ann: claim 0 0
      ann: claimed page 0 slot 0 v1 "100"
      > ann: claim 0 1
      ann: claimed page 0 slot 1 v1 "95"
      > ann: put 0 0 90
      ann: wrote page 0 slot 0
      > ann: put 0 1 105
      ann: refused: reserve 1 more byte first
      > ann: reserve 0 1
      ann: holds a grant of 1 byte on page 0
      > ann: put 0 1 105
      ann: wrote page 0 slot 1
      > ann: commit
      ann: committed 2 records
      > bob: abort
      bob: aborted
      """,
    setup: two_balances,
  )
}

test "a refused commit names the lowest missing edit, and the next transaction starts clean" {
  expect_session("""
    > ann: fetch 9
    ann: fetched page 9
    > ann: fetch 10
    ann: fetched page 10
    > bob: fetch 9
    bob: fetched page 9
    > bob: claim 9 5
    bob: claimed page 9 slot 5 empty
    > ann: claim 9 5
    ann: refused: bob has claimed that record
    > ann: delete 10 0
    ann: refused: claim that record first
    > ann: put 9 5 x
    ann: refused: claim that record first
    > ann: claim 9 6
    ann: claimed page 9 slot 6 empty
    > ann: reserve 9 1
    ann: holds a grant of 1 byte on page 9
    > ann: put 9 6 y
    ann: wrote page 9 slot 6
    > ann: commit
    ann: refused: the edit of page 9 slot 5 is missing, so the transaction is aborted
    > ann: claim 9 6
    ann: claimed page 9 slot 6 empty
    > ann: reserve 9 1
    ann: holds a grant of 1 byte on page 9
    > ann: put 9 6 z
    ann: wrote page 9 slot 6
    > ann: commit
    ann: committed 1 record
    > ann: delete 9 6
    ann: refused: claim that record first
    > ann: abort
    ann: aborted
    > ann: abort
    ann: refused: nothing is claimed or reserved
    > bob: abort
    bob: aborted
    """)
}

test "after a killed server, a client can make its edits again or abort" {
  expect_session("""
    > ann: fetch 0
    ann: fetched page 0
    > bob: fetch 0
    bob: fetched page 0
    > ann: claim 0 0
    ann: claimed page 0 slot 0 empty
    > ann: reserve 0 1
    ann: holds a grant of 1 byte on page 0
    > ann: put 0 0 a
    ann: wrote page 0 slot 0
    > bob: claim 0 1
    bob: claimed page 0 slot 1 empty
    > bob: reserve 0 1
    bob: holds a grant of 1 byte on page 0
    > bob: put 0 1 b
    bob: wrote page 0 slot 1
    > bob: send
    bob: sent 1 log entry
    > kill server
    server: killed and restarted
    server: abandoned by bob in transaction 1: page 0 slot 1 v1 "b"
    ann: lost its claims and grants, with 1 edit never sent
    bob: lost its claims and grants
    > ann: claim 0 0
    ann: claimed page 0 slot 0 empty
    > ann: reserve 0 1
    ann: holds a grant of 1 byte on page 0
    > ann: put 0 0 a
    ann: wrote page 0 slot 0
    > ann: commit
    ann: committed 1 record
    > bob: abort
    bob: aborted
    > bob: claim 0 2
    bob: claimed page 0 slot 2 empty
    > bob: reserve 0 1
    bob: holds a grant of 1 byte on page 0
    > bob: put 0 2 c
    bob: wrote page 0 slot 2
    > bob: commit
    bob: committed 1 record
    > abandoned
    server: 1 abandoned edit
      abandoned by bob in transaction 1: page 0 slot 1 v1 "b"
    """)
}

test "a redo doesn't make good an edit that was never sent" {
  expect_session(
    """
      > bob: fetch 0
      bob: fetched page 0
      > bob: claim 0 0
      bob: claimed page 0 slot 0 v1 "100"
      > bob: claim 0 1
      bob: claimed page 0 slot 1 v1 "95"
      > bob: reserve 0 1
      bob: holds a grant of 1 byte on page 0
      > bob: delete 0 0
      bob: deleted page 0 slot 0
      > bob: send
      bob: sent 1 log entry
      > bob: put 0 1 195
      bob: wrote page 0 slot 1
      > kill server
      server: killed and restarted
      server: abandoned by bob in transaction 1: page 0 slot 0 v2 deleted
      bob: lost its claims and grants, with 1 edit never sent
      > bob: redo 1
      bob: redid 1 edit of transaction 1
      > bob: commit
      bob: refused: the edit of page 0 slot 1 is missing, so the transaction is aborted
      > ann: redo 1
      ann: redid 1 edit of transaction 1
      > kill ann
      ann: killed, with 1 edit never sent
      > abandoned
      server: 1 abandoned edit
        abandoned by bob in transaction 1: page 0 slot 0 v2 deleted
      > bob: redo 1
      bob: redid 1 edit of transaction 1
      > bob: claim 0 1
      bob: claimed page 0 slot 1 v1 "95"
      > bob: reserve 0 1
      bob: holds a grant of 1 byte on page 0
      > bob: put 0 1 195
      bob: wrote page 0 slot 1
      > bob: commit
      bob: committed 2 records
      server: transaction 1 is redone
      > bob: return 0
      server: page 0: merged slots 0, 1
      > show 0
      server: page 0 has 3,309 free bytes
        slot 0 v2 deleted
        slot 1 v2 "195"
      > abandoned
      server: 0 abandoned edits
      """,
    setup: two_balances,
  )
}

// Ann sends a draft, which is all that the server will have of her record.
const sent_draft = """
  ann: fetch 0
  ann: claim 0 0
  ann: reserve 0 9
  ann: put 0 0 draft
  ann: send
  """

test "a redo of an older text doesn't make good her last edit of that record" {
  last_edit = each("ann: put 0 0 final", "ann: delete 0 0", `ann: put-quoted 0 0 ""`)
  expect_session(
    """
      > kill server
      server: killed and restarted
      server: abandoned by ann in transaction 1: page 0 slot 0 v1 "draft"
      ann: lost its claims and grants, with 1 edit never sent
      > ann: redo 1
      ann: redid 1 edit of transaction 1
      > ann: commit
      ann: refused: the edit of page 0 slot 0 is missing, so the transaction is aborted
      > show 0
      server: page 0 has 3,312 free bytes
      > abandoned
      server: 1 abandoned edit
        abandoned by ann in transaction 1: page 0 slot 0 v1 "draft"
      """,
    setup: "{sent_draft}\n{last_edit}",
  )
}

test "a redo makes good the edits that it matches, and a put makes good the rest" {
  expect_session(
    """
      > ann: redo 1
      ann: redid 3 edits of transaction 1
      > ann: put 0 0 final
      ann: wrote page 0 slot 0
      > ann: commit
      ann: committed 3 records
      server: transaction 1 is redone
      > abandoned
      server: 0 abandoned edits
      """,
    setup: """
      {sent_draft}
      ann: claim 0 1
      ann: put 0 1 same
      ann: claim 0 2
      ann: delete 0 2
      ann: send
      ann: put 0 0 final
      kill server
      """,
  )
}

test "a refused edit stays missing through redos and kills, until her commit aborts" {
  expect_session(
    """
      > ann: put 0 0 much too long
      ann: refused: reserve 4 more bytes first
      > kill server
      server: killed and restarted
      server: abandoned by ann in transaction 1: page 0 slot 0 v1 "draft"
      ann: lost its claims and grants
      > ann: redo 1
      ann: redid 1 edit of transaction 1
      > ann: send
      ann: sent 1 log entry
      > kill server
      server: killed and restarted
      server: abandoned by ann in transaction 2: page 0 slot 0 v1 "draft"
      ann: lost its claims and grants
      > ann: redo 2
      ann: redid 1 edit of transaction 2
      > ann: commit
      ann: refused: the edit of page 0 slot 0 is missing, so the transaction is aborted
      > ann: redo 2
      ann: redid 1 edit of transaction 2
      > ann: commit
      ann: committed 1 record
      server: transaction 2 is redone
      > abandoned
      server: 1 abandoned edit
        abandoned by ann in transaction 1: page 0 slot 0 v1 "draft"
      """,
    setup: sent_draft,
  )
}

test "a missing redo outlasts a killed server, and the lowest number is named" {
  expect_session("""
    > ann: redo 100000000000000000000
    ann: refused: transaction 100000000000000000000 isn't listed
    > ann: redo 9000
    ann: refused: transaction 9000 isn't listed
    > kill server
    server: killed and restarted
    > ann: commit
    ann: refused: redo 9000 is missing, so the transaction is aborted
    """)
}
