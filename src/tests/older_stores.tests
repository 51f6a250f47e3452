// The stores that earlier versions wrote still open.
import server/scenarios { CommandResult, run_command, write_file }
import ./helpers/commands { with_tool }

// A killed run of the first version left these files. A round trip wouldn't notice a change of
// format.
const golden_log: [u8] = embed "../golden/log"
const golden_page: [u8] = embed "../golden/page7"

test "a store that an earlier version wrote can still be read" with scenarios {
  with_tool(() => {
    write_file("db/log", golden_log)
    write_file("db/pages/7", golden_page)
    expect run_command("show db")
      == CommandResult { stdout: "page 7 slot 0 v1 \"merged\"\npage 7 slot 63 v1 \"logged\"\n" }
    expect run_command("abandoned db")
      == CommandResult { stdout: "abandoned by ann in transaction 1: page 7 slot 0 v2 deleted\n" }
  })
}

// A version without numbers listed Bob's two edits, and was killed while Ann's two were open.
const unnumbered_log: [u8] = embed "../golden/unnumbered_log"

test "each edit that an older store has listed gets a number of its own, and keeps it"
    with scenarios {
  with_tool(() => {
    _ = run_command("run db")
    write_file("db/log", unnumbered_log)
    listed = """
      abandoned by bob in transaction 1: page 0 slot 0 v1 "one"
      abandoned by bob in transaction 2: page 0 slot 1 v1 "two"
      abandoned by ann in transaction 3: page 0 slot 2 v1 "three"
      abandoned by ann in transaction 3: page 0 slot 3 v1 "four"

      """
    expect run_command("abandoned db") == CommandResult { stdout: listed }
    expect run_command("run db").exit_code == 0
    expect run_command("abandoned db") == CommandResult { stdout: listed }
  })
}
