fn numbers_in(search: Str) -> List<Text> { terms_of(search).filter_map(term => copy term.digits) }

test "a number has a digit, and otherwise only hyphens, plus signs and round brackets" {
  expect numbers_in("0 +44 (07700)900-456 )9(") == ["0", "44", "07700900456", "9"]
  expect numbers_in("+ (-) 900123x 900.123 900123, [9] 9é ９００ 9٠0").is_empty()
}

test "a number can be pasted from a phone" {
  expect numbers_in("\u{202a}(07700)\u{a0}900\u{2011}123\u{202c}") == ["07700", "900123"]
}

// Earlier releases folded the whole search, and then split it.
fn has_same_words_as_ever(search: Str) -> Bool {
  words = terms_of(search).map(term => copy term.folded).filter(word => not word.is_empty())
  words == text_search.fold(search).words().list().map(word => Text(word))
}

test "any search has the same words as ever" (search: Text) {
  expect has_same_words_as_ever(search)
}

test "so does one with any character of the basic plane, in a word or by itself" {
  for code in 0..0x10000 {
    c = Char.of(code) else continue
    expect has_same_words_as_ever("A{c}1 {c}")
  }
}
