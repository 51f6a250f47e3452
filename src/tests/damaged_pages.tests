// A damaged page never keeps `show` from printing another page.
import server/scenarios { CommandResult, read_file_bytes, remove_file, run_command, write_file }
import /src/page { Page, PageNumber }
import ./helpers/commands { failure, log_of_killed_run, torn_end_warning, with_tool, write_lines }

const fruits: List<Text> = ["apples", "pears", "plums", "figs", "limes"]

// Commits one fruit on each page, from page 0.
fn store_fruits() {
  writes = List.filled_by(fruits.size, number => write_lines("ann", number, 0, fruits[number]))
  expect run_command("run db", input: "{writes.join("")}ann: commit\n").exit_code == 0
}

test "show prints every whole page, and names each damaged one" with scenarios {
  has_draft = each(false, true)
  with_tool(() => {
    store_fruits()
    if has_draft {
      _ = log_of_killed_run("{write_lines("ann", 1, 1, "draft")}ann: send\n")
    }

    write_file("db/pages/1", "not a page\n")
    write_file("db/pages/3", "")
    expect run_command("show db") == CommandResult {
      exit_code: 3,
      stdout: """
        page 0 slot 0 v1 "apples"
        page 2 slot 0 v1 "plums"
        page 4 slot 0 v1 "limes"

        """,
      stderr: """
        pagemerge: the store's page 1 is damaged
        pagemerge: the store's page 3 is damaged

        """,
    }

    // The others still need the pages that have drafts.
    if has_draft {
      for command in ["abandoned", "run"] {
        expect run_command("{command} db") == failure(3, "the store's page 1 is damaged")
      }
    }
  })
}

// What a killed run had done to a page, and what then became of its file.
data PageFate { has_commit: Bool, has_draft: Bool, damage: PageDamage? }
type PageDamage = changed(at: u16) | cut(size: u16) | grown | another_page | folder

// Returns what show has to say of the page.
fn damage_page(number: Int, damage: PageDamage) -> Text {
  path = "db/pages/{number}"
  var image = read_file_bytes(path) else panic("each fruit is saved")
  match damage {
    :changed(at) => image[Int(at) % image.size] ^= 1
    :cut(size) => image.truncate(Int(size) % image.size)
    :grown => image.push(0)
    :another_page => image = Page.empty().encode(PageNumber(9))
    :folder => {
      remove_file(path)
      write_file("{path}/file", image)
      return "pagemerge: \"{path}\": it's a folder\n"
    }
  }

  write_file(path, image)
  "pagemerge: the store's page {number} is damaged\n"
}

test "whichever pages are damaged, and however, show prints just the others" (
  fates: [PageFate; 5],
  has_torn_end: Bool,
) with scenarios {
  with_tool(() => {
    store_fruits()
    var input = ""
    for number, fate in fates {
      if fate.has_commit {
        input.add("{write_lines("ann", number, 1, "logged")}ann: commit\n")
      }

      if fate.has_draft {
        input.add("{write_lines("bob", number, 2, "draft")}bob: send\n")
      }
    }

    log = log_of_killed_run("{input}cat: fetch 0\n", "cat: fetched")
    var expected = CommandResult {}
    if has_torn_end {
      write_file("db/log", concat([log, "torn"]))
      expected.stderr = torn_end_warning
    }

    for number, fate in fates {
      if fate.damage is some(damage) {
        expected.stderr.add(damage_page(number, damage))
        expected.exit_code = 3
        continue
      }

      expected.stdout.add("page {number} slot 0 v1 \"{fruits[number]}\"\n")
      if fate.has_commit { expected.stdout.add("page {number} slot 1 v1 \"logged\"\n") }
    }

    expect run_command("show db") == expected
  })
}
