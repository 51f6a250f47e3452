// A run has its store to itself, and keeps to it even if it's moved.
import io
import system { FakeDisk }
import server/scenarios { check_concurrent, run_command }
import /src/page { Slot }
import /src/simulation { Simulation }
import ./helpers/commands { with_tool, write_lines }
import ./helpers/sessions { committed_values, play }

table Concurrent | arguments: Str {
  run            | "run db script"
  show           | "show db"
  abandoned      | "abandoned db"
}

test "two commands at once act as if one ran after the other" (
  first: Concurrent,
  second: Concurrent,
) with scenarios {
  with_tool(() => {
    _ = run_command("run db")
    reads: List<Text> = ["show db", "abandoned db"]
    check_concurrent(first.arguments, second.arguments, reads, busy: ["in use"])
  })
}

// Starts a run in which a client has committed its own name to a slot of page 0.
fn run_with_commit(folder: Path, name: Str, slot: Slot) -> Simulation {
  var world = Simulation.start(folder).0
  play(edit world, "{write_lines(name, 0, slot, name)}{name}: commit")
  world
}

test "a copy that's returned after its store was moved erases nothing in the store now there"
    with Fs, Disk, FileInfo, FileControl = FakeDisk.new() {
  {
    var first = run_with_commit("db", "ann", 0)
    io.rename("db", "moved")
    var second = run_with_commit("db", "bob", 1)
    _ = second.stop()
    play(edit first, "ann: return 0")
  }

  expect committed_values("db") == ["bob"] and committed_values("moved") == ["ann"]
}

test "whatever a run does after its store is moved, it keeps to that store"
    with Fs, Disk, FileInfo, FileControl = FakeDisk.new() {
  line =
    each("ann: return 0", "checkpoint", "kill ann", "kill server", "ann: reserve 0 1\nann: commit")
  {
    var first = run_with_commit("db", "ann", 0)
    io.rename("db", "moved")
    _second = run_with_commit("db", "bob", 1)
    play(edit first, line)
    _ = first.stop()
  }

  expect committed_values("db") == ["bob"] and committed_values("moved") == ["ann"]
}
