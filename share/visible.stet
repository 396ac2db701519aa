import calls
import unicode

const braille_blank = '\u{2800}'

// Whether there's anything to see in `text`. Blank text never passes.
pub fn is_visible(text: Str) -> Bool {
  for c in text.chars {
    if not (c.is_space() or unicode.is_default_ignorable(c) or c == braille_blank) { return true }
  }

  false
}

// Refuses invisible text at its field, unless it's just what's already `saved` there.
pub fn check_visible(typed: Str, saved: Str?, field: Str, message: Str) {
  if saved != typed and not is_visible(typed) { fail calls.invalid(message, field: field) }
}
