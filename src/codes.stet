// The code on a receipt. It's all digits, so that it can be read out over a phone.

// Returns a code such as "4821 0937 5566 1204".
pub fn new() -> Text {
  List.filled_by(4, _ => Random.below(10_000).zero_pad(4)).join(" ")
}
