// The kinds of text that people type. A form shows the message that follows each `where`.
import unicode

pub type Name = Text
  where not unicode.trim(it).is_empty() and it.char_count() <= 100,
    "Enter a name of up to 100 characters."

pub type Note = Text where it.char_count() <= 300, "Keep this to 300 characters."

// What a Nepali page calls something. The chief officer may have left its Nepali name blank.
pub fn in_nepali(name: Str, nepali_name: Str) -> Text {
  if nepali_name.is_blank() { name } else { nepali_name }
}
