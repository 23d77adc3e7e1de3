// The code on a receipt. It's all digits, so that it can be read out over a phone.
import ./digits { digits_in }

// Returns a code such as "4821 0937 5566 1204".
pub fn new() -> Text {
  List.filled_by(4, _ => Random.below(10_000).zero_pad(4)).join(" ")
}

// Reads a code as someone typed it, in either Western or Devanagari digits, and spaced in any way.
pub fn parse(typed: Str) -> Text? {
  digits = digits_in(typed)
  if digits.size != 16 { return none }
  List.filled_by(4, group => Text(digits[group * 4..group * 4 + 4])).join(" ")
}

expect parse("4821-0937 55661204 ") == "4821 0937 5566 1204"
expect parse("४८२१०९३७५५६६१२०४") == "4821 0937 5566 1204"
expect parse("4821 0937 5566 120") is none
expect parse("4821 0937 5566 12045") is none
