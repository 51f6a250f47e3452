test "a record's text is the rest of its line" {
  address = Address { page: PageNumber(4294967295), slot: 63 }
  expect parse_line(" ann:  put 4294967295 63  a: b  # c ")
    == Step.client("ann", :put(address, copy "a: b  # c".bytes))
}

expect parse_line("ann: rearrange 1 5 2") == Step.client("ann", :rearrange(PageNumber(1), [5, 2]))
expect parse_line("kill ann") == Step.kill_client("ann")
expect parse_line("kill server") == Step.kill_server
expect parse_line("  ") is none and parse_line("# ann: commit") is none

test "each mistake has its own reason" {
  expect parse_line([0xff]) fails BadLine.not_utf8
  expect parse_line("ann commit") fails BadLine.unknown_step
  expect parse_line("ann: put 0 0") fails BadLine.unknown_action
  expect parse_line("ann: commit now") fails BadLine.unknown_action
  expect parse_line(": commit") fails BadLine.bad_name
  expect parse_line("deliver a/b") fails BadLine.bad_name
  expect parse_line("server: commit") fails BadLine.reserved_name
  expect parse_line("show 4294967296") fails BadLine.bad_page
  expect parse_line("ann: claim 0 64") fails BadLine.bad_slot
  expect parse_line("ann: reserve 0 -1") fails BadLine.bad_count
  expect parse_line("ann: put 0 0 {"x".repeat(3313)}") fails BadLine.too_long
}

test "no line makes the parser panic" (words: List<Text>) {
  _ = parse_line("ann: {words.join(" ")}") catch _ { none }
}
