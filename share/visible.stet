import calls
import json { Json }
import unicode

const braille_blank = '\u{2800}'

// Whether there's anything to see in `text`. Blank text never passes.
pub fn is_visible(text: Str) -> Bool {
  for c in text.chars {
    if not (c.is_space() or unicode.is_default_ignorable(c) or c == braille_blank) { return true }
  }

  false
}

// Gives the message in T's `where` for blank text, which is the one for invisible text too. A
// `where` can't use a constant, so it's the constant that's worked out from the `where`.
pub fn message_for_blank<T: Json + Owned>() -> Text {
  _ = json.decode<T>(`""`) catch refusal { return "{refusal.reason}" }
  panic("that type allows blank text")
}

// Refuses invisible text at its field, unless it's just what's already `saved` there.
pub fn check_visible(typed: Str, saved: Str?, field: Str, message: Str) {
  if saved != typed and not is_visible(typed) { fail calls.invalid(message, field: field) }
}
