// Fits any text to a screen, a page or a file's name.
import unicode
import unicode/wrapping

const max_name_bytes = 100  // Well within what file systems allow.

// Breaks text into rows, but never inside a word or an amount.
pub fn wrap(text: Str, columns: Int) -> List<Text> {
  wrapping.at_spaces(text, F64(columns), word => F64(unicode.display_width(word)))
}

// Makes any text safe to go in a file's name.
pub fn slug(text: Str) -> Text {
  subject = unicode.lower(text)
  words = unicode.split_where(subject, char => not unicode.is_letter(char) and not char.is_digit())
  words.filter(word => not word.is_empty()).join("-").first_bytes(max_name_bytes)
}
