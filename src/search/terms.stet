// The words of a search, and which of them are numbers.
import text_search
import unicode
import ./plain_forms { digits_of, plain_text }

// `digits` is none unless the word is a number.
pub data Term { folded: Text, digits: Text? }

fn Term.new(word: Str) -> Term {
  (folded, digits) = (text_search.fold(word), digits_of(word))

  // Folding turns other scripts' digits into 0 to 9, so `digits` are from the word as it was typed.
  signs = folded.bytes.count(byte => byte is '-' | '+' | '(' | ')')
  is_number = not digits.is_empty() and digits.size + signs == folded.size
  Term { folded, digits: if is_number { digits } else { none } }
}

pub fn terms_of(search: Str) -> List<Term> {
  claim if search.is_empty() { result.is_empty() }

  if search.is_empty() { return [] }
  unicode.words(plain_text(search)).map(word => Term(word))
}
