// Unicode's lists of characters, written out so that they share no mistake with the code.

// What a search takes a character for, if it's on Unicode's list of White_Space, of Dash or of
// Default_Ignorable_Code_Point.
pub table plain_form(code: Int) -> Str? {
  9..=13 or 0x20 or 0x85 or 0xa0 or 0x1680 or 0x2000..=0x200a => " "
  0x2028 or 0x2029 or 0x202f or 0x205f or 0x3000 => " "
  0x2d or 0x58a or 0x5be or 0x1400 or 0x1806 or 0x2010..=0x2015 => "-"
  0x2053 or 0x207b or 0x208b or 0x2212 or 0x2e17 or 0x2e1a or 0x2e3a => "-"
  0x2e3b or 0x2e40 or 0x2e5d or 0x301c or 0x3030 or 0x30a0 or 0xfe31 => "-"
  0xfe32 or 0xfe58 or 0xfe63 or 0xff0d or 0x10d6e or 0x10ead => "-"
  0xad or 0x34f or 0x61c or 0x115f or 0x1160 or 0x17b4 or 0x17b5 => ""
  0x180b..=0x180f or 0x200b..=0x200f or 0x202a..=0x202e => ""
  0x2060..=0x206f or 0x3164 or 0xfe00..=0xfe0f or 0xfeff or 0xffa0 => ""
  0xfff0..=0xfff8 or 0x1bca0..=0x1bca3 or 0x1d173..=0x1d17a => ""
  0xe0000..=0xe0fff => ""
  else              => none
}

// White_Space, Default_Ignorable_Code_Point and U+2800, as Unicode lists them.
pub fn is_listed(code: Int) -> Bool {
  code is 9..=13 | 0x20 | 0x85 | 0xa0 | 0x1680 | 0x2000..=0x200a | 0x2028 | 0x2029 | 0x202f | 0x205f
      | 0x3000
    or code is 0xad | 0x34f | 0x61c | 0x115f | 0x1160 | 0x17b4 | 0x17b5 | 0x180b..=0x180f
    or code is 0x200b..=0x200f | 0x202a..=0x202e | 0x2060..=0x206f | 0x3164 | 0xfe00..=0xfe0f
    or code is 0xfeff | 0xffa0 | 0xfff0..=0xfff8 | 0x1bca0..=0x1bca3 | 0x1d173..=0x1d17a
    or code is 0xe0000..=0xe0fff | 0x2800
}
