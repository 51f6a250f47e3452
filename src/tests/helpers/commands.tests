// Helpers that run the real commands on a simulated machine.
import server/scenarios { CommandResult, HostProcess, becomes_true, read_file_bytes, start_command }
import /src/main { run_scene }

// Commits "kept", and then sends "lost" without committing it.
pub const two_edits = """
  ann: fetch 0
  ann: claim 0 0
  ann: reserve 0 4
  ann: put 0 0 kept
  ann: commit
  ann: claim 0 0
  ann: put 0 0 lost
  ann: send

  """

pub const kept_record = "page 0 slot 0 v1 \"kept\"\n"
pub const lost_edit = "abandoned by ann in transaction 1: page 0 slot 0 v2 \"lost\"\n"
pub const recovery_report = "server: rebuilt page 0 slot 0 from the log\nserver: {lost_edit}"

pub const torn_end_warning = "pagemerge: ignored an unfinished write at the end of the log\n"

// Returns the lines with which a client claims a record and writes it.
pub fn write_lines(name: Str, number: Int, slot: Int, text: Str) -> Text {
  """
    {name}: fetch {number}
    {name}: claim {number} {slot}
    {name}: reserve {number} {text.size}
    {name}: put {number} {slot} {text}

    """
}

// The machine starts with no store, and with `two_edits` in a file called script.
pub fn with_tool(scene: fn()) { run_scene([("script", two_edits)], scene) }

pub fn failure(exit_code: u8, message: Str) -> CommandResult {
  CommandResult { exit_code, stderr: "pagemerge: {message}\n" }
}

// Starts a run, and leaves it waiting for more input once it has given its last answer.
pub fn start_run(input: Str, last_answer: Str) -> HostProcess {
  process = start_command("run db")
  process.type_text(input)
  expect becomes_true(1m, () => process.stdout().contains(last_answer))
  process
}

pub fn kill_run(process: HostProcess) {
  process.signal(:kill)
  _ = process.wait_for_exit(1m)
}

pub fn log_of_killed_run(input: Str = two_edits, last_answer: Str = "ann: sent") -> List<u8> {
  kill_run(start_run(input, last_answer))
  read_file_bytes("db/log") else panic("a run makes a log")
}

// A transcript's lines that begin with ">" are a script, and the others are what the run prints.
pub fn script_of(transcript: Str) -> Text {
  transcript.lines().filter_map(line => "{try line.strip_prefix("> ")}\n").join("")
}

pub fn answers_of(transcript: Str) -> Text {
  transcript.lines().filter(line => not line.starts_with(">")).map(line => "{line}\n").join("")
}
