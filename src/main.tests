// The command's exit codes and messages. The tests of each rule are in src/tests/, by subject.
import server/scenarios { CommandResult, run_command, write_file }
import ./tests/helpers/commands { failure, kept_record, two_edits, with_tool }

// Only this file can name main.
pub fn run_scene(files: [(Str, [u8])], scene: fn()) {
  scenarios.run(main, autostart: false, files: files, scene)
}

test "a refusal lets the run go on, and a bad line ends it" with scenarios {
  with_tool(() => {
    expect run_command("run db", input: "ann: look 0\nann: fetch 0") == CommandResult {
      exit_code: 1,
      stdout: "ann: refused: fetch page 0 first\nann: fetched page 0\n",
    }

    outcome = run_command("run db", input: "{two_edits}ann: claim 0 64\nann: commit\n")
    expect outcome.exit_code == 2
    expect outcome.stderr == "pagemerge: line 9: a slot is a number from 0 to 63\n"
    expect run_command("show db") == CommandResult { stdout: kept_record }
  })
}

test "missing and damaged files are reported" with scenarios {
  with_tool(() => {
    expect run_command("run db nothing") == failure(2, "\"nothing\": no such file or folder")
    expect run_command("show db") == failure(3, "there's no store in that folder")

    _ = run_command("run db script")
    write_file("db/pages/0", "junk")
    expect run_command("show db") == failure(3, "the store's page 0 is damaged")
    write_file("db/log", "junk")
    expect run_command("run db") == failure(3, "the store's log is damaged")
  })
}

test "a store that has a page and no log is refused" with scenarios {
  with_tool(() => {
    write_file("db/pages/0", "a page\n")
    expect run_command("run db", input: "ann: fetch 1\n")
      == failure(3, "the store has pages, but its log is missing")
  })
}
