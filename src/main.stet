// pagemerge: runs a script of simulated clients against a page server, or reads its store.
import cli
import io
import system
import ./client { Client }
import ./event_log { EventLog }
import ./history { Address }
import ./inspection
import ./log_file { LogFile }
import ./page { PageNumber }
import ./recovery { recover }
import ./script { BadLine }
import ./server { Server }
import ./simulation { Simulation }
import ./store { DamagedPage, Store, StoreError }
import ./wording

// These are the only ways to change a page's file or the log, and each has claims of its own.
claim never uses Store.write_page except [Store.save_page]
claim never uses Store.save_page except [Server.merge_page, recover]
claim never uses Server.merge_page except [Server.merge, Server.rebuild]
claim never uses LogFile.replace except [Server.checkpoint, recover]
claim never uses LogFile.append except [Server.write]
claim never uses EventLog.cover except [Store.save_page]

// Only these check that a transaction has all of its edits.
claim never uses Server.commit except [Client.commit]
claim never uses Server.note_redo except [Client.redo]

claim never uses files except [
  files.read,
  io.Folder.open_or_create,
  io.Folder.make_folders,
  io.Folder.lock,
  io.Folder.sync,
  Store.save_page,
  Store.replace_log,
  LogFile.append,
]

// A path may come to name another store. So once the store is open, it's only reached through its
// open folder, and no file but the script is found by its path.
claim never uses files except [
  io.reader_or_stdin,
  io.Reader.read_line,
  Store.open,
  Store.open_to_read,
  io.Folder.read,
  io.Folder.list_names,
  io.Folder.save,
  io.Folder.remove,
  io.Folder.sync,
  io.Folder.open_appender,
  io.Appender.add,
  io.Appender.sync,
]

// A page server that merges its clients' copies of a page, and recovers from their logs.
data Options { command: Command }

type Command =
  | run(store: cli.File, Run)   // recover the store, and run a script or standard input on it
  | show(store: cli.File)       // print every committed record
  | abandoned(store: cli.File)  // print the abandoned edits that haven't been redone or dismissed

data Run { script: cli.File? }

Options is cli.Cli { command as "COMMAND" }
Run is cli.Cli { script as "SCRIPT" }

const some_step_refused = 1
const bad_input = 2
const failed = 3

type UnreadableScript { message: Text }

// A line that can't be read ends the run, since a commit after it would lack that line's edit.
fn run(folder: Path, script_path: Path?) -> u8 {
  var input = io.reader_or_stdin(script_path) catch e { fail UnreadableScript { message: "{e}" } }
  var (world, recovery) = Simulation.start(folder)
  io.write_stdout(recovery)

  run_lines(edit world, edit input) catch UnreadableScript(problem) {
    io.write_stdout(world.stop())
    fail problem
  }

  io.write_stdout(world.stop())
  if world.refusals > 0 { some_step_refused } else { 0 }
}

// Each answer is written at once, so that a person or a program can drive the run as it goes.
fn run_lines(edit world: Simulation, edit input: io.Reader) {
  var line_number = 0
  loop {
    next = input.read_line() catch e { fail UnreadableScript { message: "{e}" } }
    line = next else return
    line_number += 1
    parsed = script.parse_line(line) catch BadLine(problem) {
      fail UnreadableScript { message: "line {line_number}: {problem.message}" }
    }

    if parsed is some(step) { io.write_stdout(world.run(step)) }
  }
}

// This is for the commands that don't recover the store, and so have no recovery to report.
fn warn_of_torn_end() {
  io.print_error("pagemerge: ignored an unfinished write at the end of the log")
}

fn show(folder: Path) -> u8 {
  files = Store.open_to_read(folder)
  pages = inspection.committed_pages(files)
  if pages.has_torn_end() { warn_of_torn_end() }

  left_out = pages.each_page((number, found) => {
    var lines = ""
    for slot, record in found.records() {
      if record.value is none { continue }

      lines.add("{wording.place(Address { page: number, slot })} {wording.record(record)}\n")
    }

    io.write_stdout(lines)
  })

  for problem in left_out {
    _ = match problem {
      :damaged(number) => report_error(failed, describe_damage(number))
      :unreadable(reason) => report_error(failed, "{reason}")
    }
  }

  if left_out.is_empty() { 0 } else { failed }
}

fn list_abandoned(folder: Path) -> u8 {
  files = Store.open_to_read(folder)
  abandoned = inspection.abandoned_edits(files)
  if abandoned.has_torn_end { warn_of_torn_end() }

  lines = abandoned.list.in_order().flat_map(wording.abandoned)
  io.write_stdout(lines.map(line => "{line}\n").join(""))
  0
}

fn describe(problem: StoreError) -> Text {
  match problem {
    :no_store => "there's no store in that folder"
    :in_use => "the store is in use"
    :missing_log => "the store has pages, but its log is missing"
    :damaged_log => "the store's log is damaged"
  }
}

fn describe_damage(number: PageNumber) -> Text {
  "the store's {wording.page_name(number)} is damaged"
}

fn report_error(exit_code: u8, message: Str) -> u8 {
  io.report(exit_code, "pagemerge: {system.unquoted_line(message)}")
}

fn main() -> u8 {
  options = cli.read<Options>("pagemerge") catch e { return cli.report(e) }
  {
    match options.command {
      :run(folder, details) => run(folder.path(), details.script?.path())
      :show(folder) => show(folder.path())
      :abandoned(folder) => list_abandoned(folder.path())
    }
  } catch failure {
    match failure {
      UnreadableScript(problem) => report_error(bad_input, problem.message)
      StoreError(problem) => report_error(failed, describe(problem))
      DamagedPage(damaged) => report_error(failed, describe_damage(damaged.number))
      io.Error(problem) => report_error(failed, "{problem}")
    }
  }
}
