// Helpers that play a script's lines on a fake disk and read the store afterwards, and the scripts
// that several subjects start from.
import system { FakeDisk }
import /src/history { Address }
import /src/inspection { committed_pages }
import /src/page { Record }
import /src/script
import /src/simulation { Simulation }
import /src/store { Store }

// Runs lines of which none may be refused.
pub fn play(edit world: Simulation, lines: Str) {
  for line in lines.lines() { _ = answer(edit world, line) }

  expect world.refusals == 0
}

// Plays the setup on a new store. Then runs the transcript's lines that begin with ">", and expects
// the others as their output.
pub fn expect_session(transcript: Str, setup: Str = "") {
  with Fs, Disk, FileInfo, FileControl = FakeDisk.new() {
    var world = Simulation.start("db").0, actual = ""
    play(edit world, setup)
    for line in transcript.lines() {
      command = line.strip_prefix(">") else continue
      actual.add("{line}\n{answer(edit world, command)}")
    }

    expect actual.trim_end() == transcript
  }
}

fn answer(edit world: Simulation, line: Str) -> Text {
  world.run(script.parse_line(line) else panic("a blank step"))
}

// A transfer moves 10 from the first of these to the second.
pub const two_balances = """
  ann: fetch 0
  ann: claim 0 0
  ann: claim 0 1
  ann: reserve 0 5
  ann: put 0 0 100
  ann: put 0 1 95
  ann: commit
  ann: return 0
  """

// Bob sends a transfer, and doesn't commit it.
pub const open_transfer = """
  {two_balances}
  bob: fetch 0
  bob: claim 0 0
  bob: claim 0 1
  bob: reserve 0 1
  bob: put 0 0 90
  bob: put 0 1 105
  bob: send
  """

// Bob's transfer is listed as transaction 1.
pub const abandoned_transfer = "{open_transfer}\nkill bob"

// Returns the records that `show` would find, in order. No page may be damaged.
pub fn records_in(files: Store) -> Map<Address, Record> {
  var found = Map<Address, Record>()
  left_out = committed_pages(files).each_page(
    (number, rebuilt) => for slot, record in rebuilt.records() {
      if record != Record {} { found[Address { page: number, slot }] = record }
    }
  )

  expect left_out.is_empty()
  found
}

pub fn committed_values(folder: Path) -> List<Text> {
  records_in(Store.open_to_read(folder)).values().filter_map(record => record.value?.utf8_lossy())
}
