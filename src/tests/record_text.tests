// Any text that fits in a record can be written, and reads back the same after any kill.
import json
import server/scenarios { CommandResult, run_command }
import /src/page { capacity }
import ./helpers/commands { failure, kill_run, start_run, with_tool, write_lines }

test "a record with a right-to-left mark is shown as it was written" with scenarios {
  with_tool(() => {
    _ = run_command("run db", input: "{write_lines("ann", 0, 0, "a\u{200f}b")}ann: commit\n")
    expect run_command("show db") == CommandResult { stdout: "page 0 slot 0 v1 \"a\\u200fb\"\n" }
  })
}

test "put-quoted writes an empty record, spaces and line breaks, and put keeps its quotes"
    with scenarios {
  with_tool(() => {
    input = """
      ann: fetch 0
      ann: claim 0 0
      ann: claim 0 1
      ann: claim 0 2
      ann: claim 0 3
      ann: put-quoted 0 0 ""
      ann: reserve 0 10
      ann: put-quoted 0 1 " a\\nb "
      ann: put-quoted 0 2 "\\u00e9"
      ann: put 0 3 "x"
      ann: commit
      show 0

      """
    answers = """
      ann: fetched page 0
      ann: claimed page 0 slot 0 empty
      ann: claimed page 0 slot 1 empty
      ann: claimed page 0 slot 2 empty
      ann: claimed page 0 slot 3 empty
      ann: wrote page 0 slot 0
      ann: holds a grant of 10 bytes on page 0
      ann: wrote page 0 slot 1
      ann: wrote page 0 slot 2
      ann: wrote page 0 slot 3
      ann: committed 4 records
      server: page 0 has 3,302 free bytes
        slot 0 empty, awaiting v1 ""
        slot 1 empty, awaiting v1 " a\\nb "
        slot 2 empty, awaiting v1 "é"
        slot 3 empty, awaiting v1 "\\"x\\""
      server: rebuilt page 0 slots 0, 1, 2, 3 from the log

      """
    records = """
      page 0 slot 0 v1 ""
      page 0 slot 1 v1 " a\\nb "
      page 0 slot 2 v1 "é"
      page 0 slot 3 v1 "\\"x\\""

      """
    expect run_command("run db", input: input) == CommandResult { stdout: answers }
    expect run_command("show db") == CommandResult { stdout: records }
  })
}

test "anything after a quoted record ends the run" with scenarios {
  with_tool(() => {
    input = "ann: fetch 0\nann: put-quoted 0 0 \"a\" b\nann: fetch 1\n"
    expect run_command("run db", input: input) == CommandResult {
      ..failure(2, "line 2: expected one JSON string"),
      stdout: "ann: fetched page 0\n",
    }
  })
}

table BeforeKill | line: Str {
  only_commit    | ""
  return_copy    | "ann: return 0"
  checkpoint     | "checkpoint"
  kill_client    | "kill ann"
  kill_server    | "kill server"
}

// Commits the text, kills the run, and reads the record both before and after its recovery.
fn expect_read_back(text: Str, before_kill: BeforeKill) {
  with_tool(() => {
    input = """
      ann: fetch 0
      ann: claim 0 0
      ann: reserve 0 {text.size}
      ann: put-quoted 0 0 {json.quote(text)}
      ann: commit
      {before_kill.line}
      bob: fetch 0

      """
    kill_run(start_run(input, "bob: fetched"))

    shown = run_command("show db").stdout
    expect json.unquote(shown.trim_prefix("page 0 slot 0 v1 ").trim_suffix("\n")) == text
    expect run_command("run db").exit_code == 0 and run_command("show db").stdout == shown
  })
}

test "any text reads back the same after any kill" (text: Text, before_kill: BeforeKill)
    with scenarios {
  expect_read_back(text.first_bytes(capacity), before_kill)
}

test "empty, blank and page-filling texts read back the same after any kill" with scenarios {
  text = each("", " ", "\r\n", "\u{feff}a", "\u{0}".repeat(3312), "\u{1f600}".repeat(828))
  expect_read_back(text, each(BeforeKill.all))
}
