// These tests run the real main on a simulated machine.
import server/scenarios {
  CommandResult, becomes_true, check_concurrent, run_command, start_command, write_file,
}

// Commits "kept", and then sends "lost" without committing it.
const two_edits = """
  ann: fetch 0
  ann: claim 0 0
  ann: reserve 0 4
  ann: put 0 0 kept
  ann: commit
  ann: claim 0 0
  ann: put 0 0 lost
  ann: send

  """

const kept_record = "page 0 slot 0 v1 \"kept\"\n"
const lost_edit = "abandoned by ann: page 0 slot 0 v2 \"lost\"\n"
const recovery_report = "server: rebuilt page 0 slot 0 from the log\nserver: {lost_edit}"

fn with_tool(scene: fn()) {
  scenarios.run(main, autostart: false, files: [("script", two_edits)], scene)
}

fn failure(exit_code: u8, message: Str) -> CommandResult {
  CommandResult { exit_code, stderr: "pagemerge: {message}\n" }
}

test "a run's commits and abandoned edits outlast it" with scenarios {
  with_tool(() => {
    outcome = run_command("run db script")
    expect outcome.exit_code == 0 and outcome.stdout.contains(recovery_report)
    expect run_command("run db") == CommandResult {}
    expect run_command("show db") == CommandResult { stdout: kept_record }
    expect run_command("abandoned db") == CommandResult { stdout: lost_edit }
  })
}

test "a killed run is recovered by the next one" with scenarios {
  with_tool(() => {
    process = start_command("run db")
    process.type_text(two_edits)
    expect becomes_true(1m, () => process.stdout().contains("ann: sent"))
    expect run_command("show db") == failure(3, "the store is in use")

    process.signal(:kill)
    _ = process.wait_for_exit(1m)
    expect run_command("show db") == CommandResult { stdout: kept_record }
    expect run_command("abandoned db") == CommandResult { stdout: lost_edit }
    expect run_command("run db") == CommandResult { stdout: recovery_report }
  })
}

test "a refusal lets the run go on, and a bad line ends it" with scenarios {
  with_tool(() => {
    expect run_command("run db", input: "ann: look 0\nann: fetch 0") == CommandResult {
      exit_code: 1,
      stdout: "ann: refused: fetch page 0 first\nann: fetched page 0\n",
    }

    outcome = run_command("run db", input: "{two_edits}ann: claim 0 64\nann: commit\n")
    expect outcome.exit_code == 2
    expect outcome.stderr == "pagemerge: line 9: a slot is a number from 0 to 63\n"
    expect run_command("show db") == CommandResult { stdout: kept_record }
  })
}

test "missing and damaged files are reported" with scenarios {
  with_tool(() => {
    expect run_command("run db nothing") == failure(2, "\"nothing\": no such file or folder")
    expect run_command("show db") == failure(3, "there's no store in that folder")

    _ = run_command("run db script")
    write_file("db/pages/0", "junk")
    expect run_command("show db") == failure(3, "the store's page 0 is damaged")
    write_file("db/log", "junk")
    expect run_command("run db") == failure(3, "the store's log is damaged")
  })
}

table Concurrent | arguments: Str {
  run            | "run db script"
  show           | "show db"
  abandoned      | "abandoned db"
}

test "two commands at once act as if one ran after the other" (
  first: Concurrent,
  second: Concurrent,
) with scenarios {
  with_tool(() => {
    _ = run_command("run db")
    reads: List<Text> = ["show db", "abandoned db"]
    check_concurrent(first.arguments, second.arguments, reads, busy: ["in use"])
  })
}
