import unicode

const braille_blank = '\u{2800}'

// Whether there's anything to see in `text`. Blank text never passes.
pub fn is_visible(text: Str) -> Bool {
  for c in text.chars {
    if not (c.is_space() or unicode.is_default_ignorable(c) or c == braille_blank) { return true }
  }

  false
}
