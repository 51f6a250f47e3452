// Wherever the power or the disk fails, a commit is whole or absent, and a confirmed one is kept.
// src/server.tests cuts the power during checkpoints, and src/recovery.tests during recovery.
import io
import system { FakeDisk }
import server/scenarios { check_all_or_nothing, run_command }
import /src/server { Server }
import /src/simulation { start_with_checkpoints, pad_log }
import ./helpers/commands { with_tool, write_lines }
import ./helpers/sessions { abandoned_transfer, committed_values, play }

fn write_two_pages(text: Str) -> Text {
  "{write_lines("ann", 0, 0, text)}{write_lines("ann", 1, 0, text)}ann: send\nann: commit\n"
}

// A deleted record isn't shown, so the state is the same if this is run twice.
const delete_two_pages = """
  ann: fetch 0
  ann: fetch 1
  ann: claim 0 0
  ann: claim 1 0
  ann: delete 0 0
  ann: delete 1 0
  ann: commit
  ann: return 0
  """

test "a commit of two pages is whole or absent, even if its recovery fails too" with scenarios {
  with_tool(() => {
    expect run_command("run db", input: write_two_pages("first")).exit_code == 0

    // The log's bytes differ by its random salt, and by what an interrupted run abandoned.
    check_all_or_nothing("run db", input: delete_two_pages, reads: ["show db"], ignored_files: [
      "db/log",
    ])
  })
}

// What `show` prints after each of ann's commits.
const states: List<Text> = [
  "",
  "page 0 slot 0 v1 \"first\"\npage 1 slot 0 v1 \"first\"\n",
  "page 0 slot 0 v2 \"second\"\npage 1 slot 0 v2 \"second\"\n",
]

test "whatever fails, each edit that was sent is committed or listed as abandoned" with scenarios {
  set_time_limit(120s)
  input = [
    write_two_pages("first"),
    "ann: return 0\n",
    write_lines("bob", 0, 1, "bob's"),
    "bob: send\ncheckpoint\n",
    write_lines("cat", 1, 1, "cat's"),
    "cat: send\nkill cat\n",
    write_two_pages("second"),
    "ann: return 1\n",
  ].join("")

  with_tool(() => {
    told = simulate(() => run_command("run db", input: input)).stdout
    expect run_command("run db").exit_code == 0
    shown = run_command("show db").stdout
    abandoned = run_command("abandoned db").stdout

    // A commit may have been saved just before the failure kept it from being confirmed.
    commits = states.find(shown) else panic("half a commit: {shown}")
    expect told.count("ann: committed") <= commits <= told.count("ann: sent")

    for index, text in ["first", "second"] {
      listed = abandoned.count(text)
      if index < commits {
        expect listed == 0
      } else if index < told.count("ann: sent") {
        expect listed == 2
      }
    }

    for name in ["bob", "cat"] {
      if told.contains("{name}: sent") { expect abandoned.count("{name}'s") == 1 }
    }
  })
}

test "wherever the power fails, a redo is committed and off the list, or neither"
    with Fs, Disk, FileInfo, FileControl = FakeDisk.new() {
  set_time_limit(120s)
  (last_line, values_after) = each(("ann: commit", "90 105"), ("ann: abort\ndismiss 1", "100 95"))
  changes = each(0..=48)
  var is_confirmed = false, is_stopped = false
  {
    var world = start_with_checkpoints(2000)
    play(edit world, "{abandoned_transfer}\nann: redo 1\nann: send")

    // If the log is padded, a checkpoint is due.
    if each(false, true) { pad_log(edit world, 2100) }

    Disk.power_loss_after = changes
    {
      play(edit world, last_line)
      is_confirmed = true
      _ = world.stop()
      is_stopped = true
    } catch io.Error { .. } {}
  }

  Disk.restart(each(0..3))
  listed = Server.start("db").0.abandoned.transactions.get(1).map(found => found.edits.size)
  values = committed_values("db").join(" ")
  expect (listed is none and values == values_after)
    or (not is_confirmed and listed == 2 and values == "100 95")

  // The cuts reach from before the first change to after the last.
  if changes is 0 | 48 {
    expect is_stopped == (changes == 48) and is_confirmed == is_stopped
  }
}
