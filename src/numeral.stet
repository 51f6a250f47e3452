// A whole number as a script gives it, which may be too large for an Int.

// `digits` has no leading zeros, so comparing the sizes first puts numerals in numerical order.
pub type Numeral { size: Size, pub readonly digits: Text }
pub Numeral is Ordered

pub fn Numeral.parse(word: Str) -> Numeral? {
  if word.is_empty() or not word.bytes.all(byte => byte.is_digit()) { return none }

  significant = word.trim_start_chars("0")
  digits = if significant.is_empty() { "0" } else { significant }
  Numeral { size: digits.size, digits }
}

pub fn Numeral.to_int(self) -> Int? { @digits.to_int() }
