import ../helpers/characters { plain_form }

fn numbers_in(search: Str) -> List<Text> { terms_of(search).filter_map(term => copy term.digits) }

test "a number has a digit, and otherwise only hyphens, plus signs and round brackets" {
  expect numbers_in("0 +44 (07700)900-456 )9(") == ["0", "44", "07700900456", "9"]
  expect numbers_in("+ (-) 900123x 900.123 900123, [9] 9é ９００ 9٠0").is_empty()
}

test "a number can be pasted from a phone" {
  expect numbers_in("\u{202a}(07700)\u{a0}900\u{2011}123\u{202c}") == ["07700", "900123"]
}

// Whether its words are what comes of making each listed character plain, folding, and splitting.
fn has_plain_words(search: Str) -> Bool {
  var plain = ""
  for c in search.chars { plain.add(plain_form(Int(c)) else "{c}") }
  words = terms_of(search).map(term => copy term.folded).filter(word => not word.is_empty())
  words == text_search.fold(plain).words().list().map(word => Text(word))
}

test "any search has the words of its plain form" (search: Text) { expect has_plain_words(search) }

test "so does one with any character at all, in a word or by itself" {
  set_time_limit(2m)
  for code in 0..=0x10ffff {
    c = Char.of(code) else continue
    expect has_plain_words("A{c}1 {c}")
  }
}

test "a number stays one with any space, dash or invisible character in it" {
  for code in 0..=0x10ffff {
    plain = plain_form(code) else continue
    c = Char.of(code) else panic("that's a character")
    expect numbers_in("077{c}900").join(" ") == if plain == " " { "077 900" } else { "077900" }
  }
}
