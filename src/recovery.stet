// How a store is put right after a kill, before a server starts on it.
import io
import ./abandoned_list { AbandonedList, Transaction }
import ./event_log { EventLog }
import ./findings { Findings, extends_list, has_commits, is_rebuilt }
import ./history { Address, Event, are_drafts_in, carry_over, committed_in, lists }
import ./page { PageNumber, Slot }
import ./store { Store, pages_folder }

pub data RebuiltPage { number: PageNumber, slots: List<Slot> }

// What had to be done after a kill.
pub data Recovery {
  rebuilt: List<RebuiltPage>,
  abandoned: List<Transaction>,
  has_torn_end: Bool = false,
}

// `abandoned` is the whole list, and not just what this recovery added.
pub data Recovered { log: EventLog, abandoned: AbandonedList, recovery: Recovery }

// Brings every page up to its last commit, and starts a new log. It's safe to kill at any point.
pub fn recover(files: Store) -> Recovered {
  // It only saves what the log committed, never over a newer record, and leaves other slots alone.
  claim before Store.save_page(_, _, number, saved, _) {
    last Findings.read(on_bad_page: :stop) returned found
      and last Store.read_page(number: number) returned stored
      and is_rebuilt(saved, stored, found.log, number)
  }

  // Each draft that the log left is listed once, after those that were abandoned earlier.
  claim if succeeds {
    last Findings.read(on_bad_page: :stop) returned found
      and are_drafts_in(found.log, result.recovery.abandoned)
      and extends_list(result.abandoned, found.log, result.recovery.abandoned)
  }

  // Any log that it writes has the whole abandoned list. It has the same commits too, until each is
  // in its page's file and the pages' folder has been synced.
  claim before Store.replace_log(_, events) {
    last Findings.read(on_bad_page: :stop) returned found
      and lists(events, found.abandoned)
      and ((every address: Address {
        committed_in(events, address) == committed_in(found.log, address)
      })
        or (io.Folder.sync(path: pages_folder) returned _
          and every number, _ in found.committed { file_has_commits(found.log, number) }))
  }

  claim before Store.save_page(_, _, _, _, _) { Store.replace_log returned _ }

  // The new log has only the abandoned list.
  claim if succeeds { history.carries(result.log.events, result.abandoned, [], []) }

  findings = Findings.read(files, on_bad_page: :stop)
  var rebuilt = List<RebuiltPage>()
  if not findings.committed.is_empty() {
    // The last commit may be readable without being synced. If one of its pages were saved and the
    // power then failed, half of it would remain. So the log is made durable first.
    var log = files.replace_log(findings.carry_over())
    for number, _ in findings.committed {
      invariant every done, _ in findings.committed {
        _rest.has(done) or file_has_commits(findings.log, done)
      }

      (updated, slots) = findings.rebuild(number, files.read_page(number))
      if slots.is_empty() { continue }

      files.save_page(edit log, number, updated, gained: slots)
      rebuilt.push(RebuiltPage { number, slots })
    }
  }

  // A page that needed nothing may have been renamed into place by a save that was then killed.
  files.sync_pages()

  Recovered {
    log: files.replace_log(carry_over(findings.abandoned, [], [])),
    abandoned: findings.abandoned,
    recovery: Recovery {
      rebuilt,
      abandoned: findings.abandoned_now,
      has_torn_end: findings.has_torn_end,
    },
  }
}

spec fn file_has_commits(log: [Event], number: PageNumber) -> Bool {
  (any Store.read_page(_, from) returned stored {
    from == number and has_commits(stored, log, number)
  })
    or any Store.save_page(_, _, to, saved, _) returned _ {
      to == number and has_commits(saved, log, number)
    }
}
