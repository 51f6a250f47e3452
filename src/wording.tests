import ./script

fn expect_shown_exactly(text: Str) {
  shown = record(Record { version: 1, value: copy text.bytes })
  expect json.unquote(shown.trim_prefix("v1 ")) == text
  expect script.parse_line("ann: put-quoted 0 0 {shown.trim_prefix("v1 ")}")
      is some(:client(_, :put(_, value)))
    and value == text.bytes
  expect not shown.chars.any(char => char.is_unsafe_to_print())
}

test "every character is safe as it's shown, and reads back as JSON" {
  for code in 0..=0x10ffff {
    if Char.of(u32(code)) is some(char) { expect_shown_exactly("a{char}b") }
  }
}

test "any record's text is safe as it's shown, and reads back as JSON" (text: Text) {
  expect_shown_exactly(text.first_bytes(page.capacity))
}
