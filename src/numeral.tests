fn parsed(word: Str) -> Numeral { Numeral.parse(word) else panic("not a numeral") }

expect parsed("007") == parsed("7") and parsed("00").digits == "0"
expect parsed("9223372036854775808").to_int() is none

test "numerals compare as their numbers do" (first: u64, second: u64) {
  expect (parsed("0{first}") < parsed("{second}")) == (first < second)
}
