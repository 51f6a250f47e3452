// A log's unreadable end is dropped and reported, unless a page has part of a commit that was
// there. Then the store is refused.
import io
import random
import system { FakeDisk }
import server/scenarios { CommandResult, read_file_bytes, run_command, write_file }
import /src/history { Address }
import /src/inspection { abandoned_edits, committed_pages }
import /src/model { Model, lookup }
import /src/page { PageNumber, Record }
import /src/server { Server, send_text, recovered_values }
import /src/simulation { start_with_checkpoints, step_both, copy_store }
import /src/store { Store, StoreError }
import ./helpers/commands { failure, log_of_killed_run, torn_end_warning, with_tool }
import ./helpers/random_steps { commit_steps }
import ./helpers/sessions { records_in }

test "abandoned says so when it leaves out the log's last write" with scenarios {
  with_tool(() => {
    log = log_of_killed_run()
    write_file("db/log", log[..log.size - 1])
    expect run_command("abandoned db") == CommandResult { stderr: torn_end_warning }
  })
}

test "every command reports a damaged last write, and none reports a whole one" with scenarios {
  command = each("run", "show", "abandoned")
  cut = each(0, 1, 16)
  with_tool(() => {
    log = log_of_killed_run()
    write_file("db/log", log[..log.size - cut])
    outcome = run_command("{command} db")
    reports = (outcome.stdout + outcome.stderr).count("an unfinished write")
    expect outcome.exit_code == 0 and reports == min(cut, 1)
  })
}

// Ann moves 10 from page 0 to page 1, and returns only page 0.
const half_returned_transfer = """
  ann: fetch 0
  ann: fetch 1
  ann: claim 0 0
  ann: claim 1 0
  ann: reserve 0 3
  ann: reserve 1 3
  ann: put 0 0 100
  ann: put 1 0 100
  ann: commit
  ann: claim 0 0
  ann: claim 1 0
  ann: put 0 0 90
  ann: put 1 0 110
  ann: commit
  ann: return 0

  """

fn store_files() -> List<List<u8>?> {
  ["log", "log.mark", "pages/0", "pages/1"].map(name => read_file_bytes("db/{name}"))
}

test "every command refuses a log that has lost a commit of which a page has half" with scenarios {
  (start, end, byte) = each((232, 236, u8('X')), (229, 261, 0), (161, 261, 0), (61, 261, 0))
  with_tool(() => {
    var log = log_of_killed_run(half_returned_transfer, "merged slot 0")
    expect log.size == 261
    for at in start..end { log[at] = byte }
    write_file("db/log", log)

    before = store_files()
    for command in ["run", "show", "abandoned"] {
      expect run_command("{command} db") == failure(3, "the store's log is damaged")
      expect store_files() == before
    }
  })
}

// Commits a record on each of two pages, and returns copies of those that are named. The result is
// where the commit's frame starts, which is the log's last.
fn commit_two_pages(returned: [u32]) -> Size {
  var server = Server.start("db").0
  _ = send_text(edit server, "ann", 0, "debit")
  _ = send_text(edit server, "ann", 1, "credit")
  start = io.read("db/log").size
  _ = server.commit("ann")
  for number in returned {
    _ = server.merge(PageNumber(number), server.fetch(PageNumber(number)))
  }

  start
}

test "a damaged commit that one page already has isn't taken for an unfinished write"
    with Fs, Disk, FileInfo, FileControl = FakeDisk.new() {
  _ = commit_two_pages(returned: [0])
  var log = io.read("db/log")
  log[log.size - 1] ^= 1
  io.save("db/log", log)
  expect Server.start("db") fails StoreError.damaged_log
}

test "wherever the last commit is cut or changed, it's dropped whole or the store is refused"
    with Fs, Disk, FileInfo, FileControl = FakeDisk.new() {
  returned: List<u32> = each([], [0], [1], [0, 1])
  start = commit_two_pages(returned)
  var log = io.read("db/log")
  offset = each(start..log.size)
  if each(true, false) { log.truncate(offset) } else { log[offset] ^= 1 }
  io.save("db/log", log)

  if returned.is_empty() {
    expect recovered_values() == " | debit credit"
  } else {
    expect committed_pages(Store.open_to_read("db")) fails StoreError.damaged_log
    expect abandoned_edits(Store.open_to_read("db")) fails StoreError.damaged_log
    expect recovered_values() fails StoreError.damaged_log
  }
}

test "wherever the power fails as a commit's pages are saved, its log is accepted, and is marked"
    with Fs, Disk, FileInfo, FileControl = FakeDisk.new() {
  set_time_limit(120s)
  changes = each(0..=36)
  var is_done = true
  {
    var server = Server.start("db").0
    _ = send_text(edit server, "ann", 0, "debit")
    _ = send_text(edit server, "ann", 1, "credit")
    _ = server.commit("ann")
    Disk.power_loss_after = changes
    {
      _ = server.merge(PageNumber(0), server.fetch(PageNumber(0)))
      server.checkpoint()
      _ = server.recover_client("ann")
    } catch io.Error { .. } {
      is_done = false
    }
  }

  Disk.restart(each(0..5))
  if each(false, true) and io.exists("db/pages/0") {
    var log = io.read("db/log")
    log[log.size - 60..].fill(0)
    io.save("db/log", log)
    expect recovered_values() fails StoreError.damaged_log
  } else {
    expect recovered_values() == "debit credit | "
  }

  // The cuts reach from before the first change to after the last.
  if changes is 0 | 36 { expect is_done == (changes == 36) }
}

// What had been committed when the log had this size.
data LogState { size: Int, committed: Map<Address, Record> }

// Overwrites the end of a copy's log. The copy has to be as it was before the first write that
// changed, or be refused if a page has anything newer.
fn expect_whole_commits(edit rng: random.Rng, states: [LogState], expected: Model) {
  var log = io.read("db/log"), intact = log.size
  start = max(states[rng.below(states.size)].size - rng.below(40), 0)
  has_zeros = rng.below(2) == 0
  for at in start..log.size {
    byte = if has_zeros { u8(0) } else { u8(rng.below(256)) }
    if replace(edit log[at], byte) != byte { intact = min(intact, at) }
  }

  copy_store()
  io.save("copy/log", log)
  files = Store.open_to_read("copy")
  if states.last_where(state => state.size <= intact) is some(kept)
      and expected.merged.all(
        (address, saved) => saved.version <= lookup(kept.committed, address).version
      ) {
    expect records_in(files) == kept.committed
      and committed_pages(files).has_torn_end() == (intact < log.size)
  } else {
    expect records_in(files) fails StoreError.damaged_log
  }
}

test "however the log's end is overwritten, just the commits that no page has any of can be lost" (
  seed: u64,
) with Fs, Disk, FileInfo, FileControl = FakeDisk.new() {
  set_time_limit(120s)
  var rng = random.new(seed), expected = Model {}
  var world = start_with_checkpoints([0, 1000, 1 << 20][rng.below(3)])
  var log = io.read("db/log")
  var states: List<LogState> = [LogState { size: log.size, committed: Map() }]
  for _ in 0..30 {
    for step in commit_steps(edit rng, expected) {
      before = copy expected.committed
      step_both(edit world, edit expected, step)
      earlier = replace(edit log, io.read("db/log"))
      if not log.starts_with(earlier) {
        // The log was replaced. Its first write has 24 bytes of headers, which give its size.
        states = [LogState { size: 24 + Int(log.load_le64(8)), committed: before }]
      }

      if log != earlier {
        states.push(LogState { size: log.size, committed: expected.committed })
      }
    }

    expect_whole_commits(edit rng, states, expected)
  }
}
