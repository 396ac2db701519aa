// The forms in which text is compared. A search's words and a review's parts both go through these,
// or words that are pasted from a review wouldn't find it.
import unicode

// Makes each dash a hyphen, and leaves out what's default-ignorable.
pub fn plain_text(text: Str) -> Text {
  if text.is_ascii() { return text }
  var plain = "", copied = 0
  for (at, c) in unicode.char_indices(text) {
    replacement = replacement_for(c) else continue
    plain.add(text[copied..at])
    plain.add(replacement)
    copied = at + c.utf8_size()
  }

  plain + text[copied..]
}

// Gives none for a character that stays.
fn replacement_for(c: Char) -> Str? {
  if c.utf8_size() == 1 { return none }
  if unicode.is_default_ignorable(c) { return "" }
  if is_dash(c) { "-" } else { none }
}

// This is Unicode's property Dash, which adds the swung dash and three minus signs to the category.
fn is_dash(c: Char) -> Bool {
  unicode.category(c) is :dash_punctuation or c is '\u{2053}' | '\u{207b}' | '\u{208b}' | '\u{2212}'
}

pub fn digits_of(text: Str) -> Text {
  var digits = ""
  for c in text.chars {
    if c is '0'..='9' { digits.push_char(c) }
  }

  digits
}
