// These tests run the real main on a simulated machine.
import json
import server/scenarios { CommandResult, read_file_bytes, remove_file, run_command, write_file }
import ./page
import ./tests/helpers/commands {
  failure, kept_record, kill_run, log_of_killed_run, lost_edit, recovery_report, start_run,
  torn_end_warning, two_edits, with_tool, write_lines,
}

// Only this file can name main.
pub fn run_scene(files: [(Str, [u8])], scene: fn()) {
  scenarios.run(main, autostart: false, files: files, scene)
}

test "a refusal lets the run go on, and a bad line ends it" with scenarios {
  with_tool(() => {
    expect run_command("run db", input: "ann: look 0\nann: fetch 0") == CommandResult {
      exit_code: 1,
      stdout: "ann: refused: fetch page 0 first\nann: fetched page 0\n",
    }

    outcome = run_command("run db", input: "{two_edits}ann: claim 0 64\nann: commit\n")
    expect outcome.exit_code == 2
    expect outcome.stderr == "pagemerge: line 9: a slot is a number from 0 to 63\n"
    expect run_command("show db") == CommandResult { stdout: kept_record }
  })
}

test "missing and damaged files are reported" with scenarios {
  with_tool(() => {
    expect run_command("run db nothing") == failure(2, "\"nothing\": no such file or folder")
    expect run_command("show db") == failure(3, "there's no store in that folder")

    _ = run_command("run db script")
    write_file("db/pages/0", "junk")
    expect run_command("show db") == failure(3, "the store's page 0 is damaged")
    write_file("db/log", "junk")
    expect run_command("run db") == failure(3, "the store's log is damaged")
  })
}

const fruits: List<Text> = ["apples", "pears", "plums", "figs", "limes"]

// Commits one fruit on each page, from page 0.
fn store_fruits() {
  writes = List.filled_by(fruits.size, number => write_lines("ann", number, 0, fruits[number]))
  expect run_command("run db", input: "{writes.join("")}ann: commit\n").exit_code == 0
}

test "show prints every whole page, and names each damaged one" with scenarios {
  has_open_edit = each(false, true)
  with_tool(() => {
    store_fruits()
    if has_open_edit {
      _ = log_of_killed_run("{write_lines("ann", 1, 1, "open")}ann: send\n")
    }

    write_file("db/pages/1", "not a page\n")
    write_file("db/pages/3", "")
    expect run_command("show db") == CommandResult {
      exit_code: 3,
      stdout: """
        page 0 slot 0 v1 "apples"
        page 2 slot 0 v1 "plums"
        page 4 slot 0 v1 "limes"

        """,
      stderr: """
        pagemerge: the store's page 1 is damaged
        pagemerge: the store's page 3 is damaged

        """,
    }

    // The others still need the pages that have open edits.
    if has_open_edit {
      for command in ["abandoned", "run"] {
        expect run_command("{command} db") == failure(3, "the store's page 1 is damaged")
      }
    }
  })
}

// What a killed run had done to a page, and what then became of its file.
data PageFate { has_commit: Bool, has_open_edit: Bool, damage: PageDamage? }
type PageDamage = changed(at: u16) | cut(size: u16) | grown | another_page | folder

// Returns what show has to say of the page.
fn damage_page(number: Int, damage: PageDamage) -> Text {
  path = "db/pages/{number}"
  var image = read_file_bytes(path) else panic("each fruit is saved")
  match damage {
    :changed(at) => image[Int(at) % image.size] ^= 1
    :cut(size) => image.truncate(Int(size) % image.size)
    :grown => image.push(0)
    :another_page => image = page.Page.empty().encode(page.PageNumber(9))
    :folder => {
      remove_file(path)
      write_file("{path}/file", image)
      return "pagemerge: \"{path}\": it's a folder\n"
    }
  }

  write_file(path, image)
  "pagemerge: the store's page {number} is damaged\n"
}

test "whichever pages are damaged, and however, show prints just the others" (
  fates: [PageFate; 5],
  has_torn_end: Bool,
) with scenarios {
  with_tool(() => {
    store_fruits()
    var input = ""
    for number, fate in fates {
      if fate.has_commit {
        input.add("{write_lines("ann", number, 1, "logged")}ann: commit\n")
      }

      if fate.has_open_edit {
        input.add("{write_lines("bob", number, 2, "open")}bob: send\n")
      }
    }

    log = log_of_killed_run("{input}cat: fetch 0\n", "cat: fetched")
    var expected = CommandResult {}
    if has_torn_end {
      write_file("db/log", concat([log, "torn"]))
      expected.stderr = torn_end_warning
    }

    for number, fate in fates {
      if fate.damage is some(damage) {
        expected.stderr.add(damage_page(number, damage))
        expected.exit_code = 3
        continue
      }

      expected.stdout.add("page {number} slot 0 v1 \"{fruits[number]}\"\n")
      if fate.has_commit { expected.stdout.add("page {number} slot 1 v1 \"logged\"\n") }
    }

    expect run_command("show db") == expected
  })
}

test "a record with a right-to-left mark is shown as it was written" with scenarios {
  with_tool(() => {
    _ = run_command("run db", input: "{write_lines("ann", 0, 0, "a\u{200f}b")}ann: commit\n")
    expect run_command("show db") == CommandResult { stdout: "page 0 slot 0 v1 \"a\\u200fb\"\n" }
  })
}

test "put-quoted writes an empty record, spaces and line breaks, and put keeps its quotes"
    with scenarios {
  with_tool(() => {
    input = """
      ann: fetch 0
      ann: claim 0 0
      ann: claim 0 1
      ann: claim 0 2
      ann: claim 0 3
      ann: put-quoted 0 0 ""
      ann: reserve 0 10
      ann: put-quoted 0 1 " a\\nb "
      ann: put-quoted 0 2 "\\u00e9"
      ann: put 0 3 "x"
      ann: commit
      show 0

      """
    answers = """
      ann: fetched page 0
      ann: claimed page 0 slot 0 empty
      ann: claimed page 0 slot 1 empty
      ann: claimed page 0 slot 2 empty
      ann: claimed page 0 slot 3 empty
      ann: wrote page 0 slot 0
      ann: holds a grant of 10 bytes on page 0
      ann: wrote page 0 slot 1
      ann: wrote page 0 slot 2
      ann: wrote page 0 slot 3
      ann: committed 4 records
      server: page 0 has 3,302 free bytes
        slot 0 empty, awaiting v1 ""
        slot 1 empty, awaiting v1 " a\\nb "
        slot 2 empty, awaiting v1 "é"
        slot 3 empty, awaiting v1 "\\"x\\""
      server: rebuilt page 0 slots 0, 1, 2, 3 from the log

      """
    records = """
      page 0 slot 0 v1 ""
      page 0 slot 1 v1 " a\\nb "
      page 0 slot 2 v1 "é"
      page 0 slot 3 v1 "\\"x\\""

      """
    expect run_command("run db", input: input) == CommandResult { stdout: answers }
    expect run_command("show db") == CommandResult { stdout: records }
  })
}

test "anything after a quoted record ends the run" with scenarios {
  with_tool(() => {
    input = "ann: fetch 0\nann: put-quoted 0 0 \"a\" b\nann: fetch 1\n"
    expect run_command("run db", input: input) == CommandResult {
      ..failure(2, "line 2: expected one JSON string"),
      stdout: "ann: fetched page 0\n",
    }
  })
}

table BeforeKill | line: Str {
  only_commit    | ""
  return_copy    | "ann: return 0"
  checkpoint     | "checkpoint"
  kill_client    | "kill ann"
  kill_server    | "kill server"
}

// Commits the text, kills the run, and reads the record both before and after its recovery.
fn expect_read_back(text: Str, before_kill: BeforeKill) {
  with_tool(() => {
    input = """
      ann: fetch 0
      ann: claim 0 0
      ann: reserve 0 {text.size}
      ann: put-quoted 0 0 {json.quote(text)}
      ann: commit
      {before_kill.line}
      bob: fetch 0

      """
    kill_run(start_run(input, "bob: fetched"))

    shown = run_command("show db").stdout
    expect json.unquote(shown.trim_prefix("page 0 slot 0 v1 ").trim_suffix("\n")) == text
    expect run_command("run db").exit_code == 0 and run_command("show db").stdout == shown
  })
}

test "any text reads back the same after any kill" (text: Text, before_kill: BeforeKill)
    with scenarios {
  expect_read_back(text.first_bytes(page.capacity), before_kill)
}

test "empty, blank and page-filling texts read back the same after any kill" with scenarios {
  text = each("", " ", "\r\n", "\u{feff}a", "\u{0}".repeat(3312), "\u{1f600}".repeat(828))
  expect_read_back(text, each(BeforeKill.all))
}

// A killed run of the first version left these files. A round trip wouldn't notice a change of
// format.
const golden_log: [u8] = embed "golden/log"
const golden_page: [u8] = embed "golden/page7"

test "a store that an earlier version wrote can still be read" with scenarios {
  with_tool(() => {
    write_file("db/log", golden_log)
    write_file("db/pages/7", golden_page)
    expect run_command("show db")
      == CommandResult { stdout: "page 7 slot 0 v1 \"merged\"\npage 7 slot 63 v1 \"logged\"\n" }
    expect run_command("abandoned db")
      == CommandResult { stdout: "abandoned by ann in transaction 1: page 7 slot 0 v2 deleted\n" }
  })
}

// A version without numbers listed Bob's two edits, and was killed while Ann's two were open.
const unnumbered_log: [u8] = embed "golden/unnumbered_log"

test "each edit that an older store has listed gets a number of its own, and keeps it"
    with scenarios {
  with_tool(() => {
    _ = run_command("run db")
    write_file("db/log", unnumbered_log)
    listed = """
      abandoned by bob in transaction 1: page 0 slot 0 v1 "one"
      abandoned by bob in transaction 2: page 0 slot 1 v1 "two"
      abandoned by ann in transaction 3: page 0 slot 2 v1 "three"
      abandoned by ann in transaction 3: page 0 slot 3 v1 "four"

      """
    expect run_command("abandoned db") == CommandResult { stdout: listed }
    expect run_command("run db").exit_code == 0
    expect run_command("abandoned db") == CommandResult { stdout: listed }
  })
}
