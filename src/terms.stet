// The words of a search, and which of them are numbers.
import text_search
import unicode

// `digits` is none unless the word is a number.
pub data Term { folded: Text, digits: Text? }

fn Term.new(word: Str) -> Term {
  (folded, digits) = (text_search.fold(word), digits_of(word))

  // Folding turns other scripts' digits into 0 to 9, so `digits` are from the word as it was typed.
  signs = folded.bytes.count(byte => byte is '-' | '+' | '(' | ')')
  is_number = not digits.is_empty() and digits.size + signs == folded.size
  Term { folded, digits: if is_number { digits } else { none } }
}

pub fn terms_of(search: Str) -> List<Term> {
  claim if search.is_empty() { result.is_empty() }

  if search.is_empty() { return [] }
  unicode.words(plain_text(search)).map(word => Term(word))
}

// Makes each dash a hyphen, and leaves out what's default-ignorable. A review's parts go through
// this too, or words that are pasted from one wouldn't find it.
pub fn plain_text(text: Str) -> Text {
  if text.is_ascii() { return text }
  var plain = "", copied = 0
  for (at, c) in unicode.char_indices(text) {
    replacement = replacement_for(c) else continue
    plain.add(text[copied..at])
    plain.add(replacement)
    copied = at + c.utf8_size()
  }

  plain + text[copied..]
}

// Gives none for a character that stays.
fn replacement_for(c: Char) -> Str? {
  if c.utf8_size() == 1 { return none }
  if unicode.is_default_ignorable(c) { return "" }
  if is_dash(c) { "-" } else { none }
}

// This is Unicode's property Dash, which adds the swung dash and three minus signs to the category.
fn is_dash(c: Char) -> Bool {
  unicode.category(c) is :dash_punctuation or c is '\u{2053}' | '\u{207b}' | '\u{208b}' | '\u{2212}'
}

pub fn digits_of(text: Str) -> Text {
  var digits = ""
  for c in text.chars {
    if c is '0'..='9' { digits.push_char(c) }
  }

  digits
}
