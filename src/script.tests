test "a record's text is the rest of its line" {
  address = Address { page: PageNumber(4294967295), slot: 63 }
  expect parse_line(" ann:  put 4294967295 63  a: b  # c ")
    == Step.client("ann", :put(address, copy "a: b  # c".bytes))
}

fn expect_quoted(rest: Str, text: Str) {
  address = Address { page: PageNumber(0), slot: 1 }
  expect parse_line("ann: put-quoted 0 1 {rest}")
    == Step.client("ann", :put(address, copy text.bytes))
}

test "a quoted record is the text that its JSON string stands for" {
  expect_quoted(`""`, "")
  expect_quoted(`  " a:  # b "  `, " a:  # b ")
  expect_quoted(`"\"\\\/\n\r\t\u0000"`, "\"\\/\n\r\t\u{0}")
  expect_quoted(`"é\u00e9\u00E9\ud83d\ude00"`, "ééé\u{1f600}")
  expect_quoted(`"\ufffd\\ud83d"`, "\u{fffd}\\ud83d")
}

test "anything but one JSON string is a bad line" {
  rest = each(
    "a",
    "null",
    "1",
    `["a"]`,
    "'a'",
    `"`,
    `"a`,
    `"a\"`,
    `"a" b`,
    `"a" "b"`,
    `"a""b"`,
    `"\x"`,
    `"\u12"`,
    "\"a\tb\"",
    "\u{feff}\"a\"",
  )
  expect parse_line("ann: put-quoted 0 0 {rest}") fails BadLine.bad_string
}

test "half of a surrogate pair is a bad line" {
  rest = each(
    `"\ud83d"`,
    `"\uDE00"`,
    `"\ude00\ud83d"`,
    `"\ud83d\u0041"`,
    `"\ud83d\ud83d\ude00"`,
    `"\\\ud83d"`,
  )
  expect parse_line("ann: put-quoted 0 0 {rest}") fails BadLine.half_pair
}

test "a quoted record's limit counts its bytes, and not its escapes" {
  escapes = `\u00e9`.repeat(1656)
  expect_quoted("\"{escapes}\"", "é".repeat(1656))
  expect parse_line("ann: put-quoted 0 0 \"{escapes}x\"") fails BadLine.too_long
}

test "anything but one whole number is a bad line" {
  (verb, unknown) = each(("dismiss", BadLine.unknown_step), ("ann: redo", BadLine.unknown_action))
  word = each("-1", "-0", "+1", "1.0", "1,000", "1_000", "1e3", "0x1", "one", "\u{663}")
  expect parse_line("{verb} {word}") fails BadLine.bad_number
  expect parse_line("{verb} {each("", "1 2")}") fails problem and problem == unknown
}

test "release takes a page and a slot, as claim does" {
  expect parse_line("ann: release 4294967295 63")
    == Step.client("ann", :release_record(Address { page: PageNumber(4294967295), slot: 63 }))
  expect parse_line("ann: release {each("", "0", "0 1 2")}") fails BadLine.unknown_action
  expect parse_line("ann: release {each("-1", "4294967296", "x")} 0") fails BadLine.bad_page
  expect parse_line("ann: release 0 {each("-1", "64", "x")}") fails BadLine.bad_slot
}

expect parse_line("ann: rearrange 1 5 2") == Step.client("ann", :rearrange(PageNumber(1), [5, 2]))
expect parse_line("kill ann") == Step.kill_client("ann")
expect parse_line("kill server") == Step.kill_server
expect parse_line("  ") is none and parse_line("# ann: commit") is none

test "each mistake has its own reason" {
  expect parse_line([0xff]) fails BadLine.not_utf8
  expect parse_line("ann commit") fails BadLine.unknown_step
  expect parse_line("ann: put 0 0") fails BadLine.unknown_action
  expect parse_line("ann: put-quoted 0 0") fails BadLine.unknown_action
  expect parse_line("ann: commit now") fails BadLine.unknown_action
  expect parse_line(": commit") fails BadLine.bad_name
  expect parse_line("deliver a/b") fails BadLine.bad_name
  expect parse_line("server: commit") fails BadLine.reserved_name
  expect parse_line("show 4294967296") fails BadLine.bad_page
  expect parse_line("ann: claim 0 64") fails BadLine.bad_slot
  expect parse_line("ann: reserve 0 -1") fails BadLine.bad_count
  expect parse_line("ann: put 0 0 {"x".repeat(3313)}") fails BadLine.too_long
}

test "no line makes the parser panic" (words: List<Text>) {
  _ = parse_line("ann: {words.join(" ")}") catch _ { none }
}
