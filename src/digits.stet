// Numbers as people type them: in either Western or Devanagari digits, and spaced in any way.

// Returns just the digits, as Western ones.
pub fn digits_in(typed: Str) -> Text {
  var digits = ""
  for character in typed.chars {
    if digit_of(character) is some(digit) { digits.add("{digit}") }
  }

  digits
}

fn digit_of(character: Char) -> Int? {
  match character {
    '0'..='9' => Int(character) - Int('0')
    '०'..='९' => Int(character) - Int('०')
    else => none
  }
}
