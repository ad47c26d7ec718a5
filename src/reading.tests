// Reads screens and explanations without their layout, so that a test can look for a phrase.

// Makes each run of spaces and line breaks one space.
pub fn squeeze(text: Str) -> Text { text.words().list().join(" ") }

// Also leaves out the sides of boxes, rules and dotted leaders.
pub fn words_of(text: Str) -> Text {
  squeeze(text.replace("│", " "))
    .split(' ')
    .filter(word => not word.trim_chars(ascii_set(".-")).is_empty())
    .join(" ")
}
