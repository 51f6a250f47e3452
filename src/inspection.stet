// What `show` and `abandoned` see: the store as recovery would leave it. No file is changed.
import io
import ./abandoned_list { AbandonedList }
import ./findings { Findings, extends_list }
import ./history { are_drafts_in }
import ./page { Page, PageNumber }
import ./store { DamagedPage, Store }

// The pages are only read as they're visited, so that a large store needn't fit in memory.
pub type CommittedPages { files: read Store, found: Findings }

pub type PageProblem = damaged(PageNumber) | unreadable(io.Error)

pub fn committed_pages(files: Store) -> CommittedPages {
  CommittedPages { files, found: Findings.read(files, on_bad_page: :skip) }
}

pub fn CommittedPages.has_torn_end(self) -> Bool { @found.has_torn_end }

// Visits the pages in order. Returns what's wrong with each one that it had to leave out.
pub fn CommittedPages.each_page<E>(
  self,
  visit: fn(PageNumber, Page) fails E | io.Error,
) -> List<PageProblem> {
  var numbers = @files.stored_pages() + @found.committed.keys(), problems = List<PageProblem>()
  numbers.sort()
  numbers.dedup()
  for number in numbers {
    (rebuilt, _) = @found.rebuild(number, @files.read_page(number)) catch failure {
      problems.push(match failure {
        DamagedPage(_) => :damaged(number)
        io.Error(reason) => :unreadable(reason)
      })

      continue
    }

    visit(number, rebuilt)
  }

  problems
}

pub data AbandonedEdits { list: AbandonedList, has_torn_end: Bool }

pub fn abandoned_edits(files: Store) -> AbandonedEdits {
  claim if succeeds {
    last Findings.read(on_bad_page: :stop) returned found
      and extends_list(result.list, found.log, found.abandoned_now)
      and are_drafts_in(found.log, found.abandoned_now)
  }

  findings = Findings.read(files, on_bad_page: :stop)

  // A killed run may not have synced its last write. If a power cut then took that away, the next
  // run could give these numbers to other transactions.
  if not findings.abandoned.transactions.is_empty() { files.sync_log() }

  AbandonedEdits { list: findings.abandoned, has_torn_end: findings.has_torn_end }
}
