fn numbers_in(search: Str) -> List<Text> { terms_of(search).filter_map(term => copy term.digits) }

test "a number has a digit, and otherwise only hyphens, plus signs and round brackets" {
  expect numbers_in("0 +44 (07700)900-456 )9(") == ["0", "44", "07700900456", "9"]
  expect numbers_in("+ (-) 900123x 900.123 900123, [9] 9é ９００ 9٠0").is_empty()
}

test "a number can be pasted from a phone" {
  expect numbers_in("\u{202a}(07700)\u{a0}900\u{2011}123\u{202c}") == ["07700", "900123"]
}

// What a search takes a character for, if it's on Unicode's list of White_Space, of Dash or of
// Default_Ignorable_Code_Point.
pub table plain_form(code: Int) -> Str? {
  9..=13 or 0x20 or 0x85 or 0xa0 or 0x1680 or 0x2000..=0x200a => " "
  0x2028 or 0x2029 or 0x202f or 0x205f or 0x3000 => " "
  0x2d or 0x58a or 0x5be or 0x1400 or 0x1806 or 0x2010..=0x2015 => "-"
  0x2053 or 0x207b or 0x208b or 0x2212 or 0x2e17 or 0x2e1a or 0x2e3a => "-"
  0x2e3b or 0x2e40 or 0x2e5d or 0x301c or 0x3030 or 0x30a0 or 0xfe31 => "-"
  0xfe32 or 0xfe58 or 0xfe63 or 0xff0d or 0x10d6e or 0x10ead => "-"
  0xad or 0x34f or 0x61c or 0x115f or 0x1160 or 0x17b4 or 0x17b5 => ""
  0x180b..=0x180f or 0x200b..=0x200f or 0x202a..=0x202e => ""
  0x2060..=0x206f or 0x3164 or 0xfe00..=0xfe0f or 0xfeff or 0xffa0 => ""
  0xfff0..=0xfff8 or 0x1bca0..=0x1bca3 or 0x1d173..=0x1d17a => ""
  0xe0000..=0xe0fff => ""
  else              => none
}

// Apart from those, a search is folded and then split, as it always was.
fn has_plain_words(search: Str) -> Bool {
  var plain = ""
  for c in search.chars { plain.add(plain_form(Int(c)) else "{c}") }
  words = terms_of(search).map(term => copy term.folded).filter(word => not word.is_empty())
  words == text_search.fold(plain).words().list().map(word => Text(word))
}

test "any search has the words of its plain form" (search: Text) { expect has_plain_words(search) }

test "so does one with any character at all, in a word or by itself" {
  set_time_limit(2m)
  for code in 0..=0x10ffff {
    c = Char.of(code) else continue
    expect has_plain_words("A{c}1 {c}")
  }
}

test "a number stays one with any space, dash or invisible character in it" {
  for code in 0..=0x10ffff {
    plain = plain_form(code) else continue
    c = Char.of(code) else panic("that's a character")
    expect numbers_in("077{c}900").join(" ") == if plain == " " { "077 900" } else { "077900" }
  }
}
