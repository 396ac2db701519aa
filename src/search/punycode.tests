test "it spells text as Python's codec does" {
  (text, encoded) = each(
    ("müller", "mller-kva"),
    ("é", "9ca"),
    ("bücher-24", "bcher-24-65a"),
    ("他们为什么不说中文", "ihqwcrb4cv8a8dqg056pqjye"),
    ("3年b組金八先生", "3b-ww4c5e180e575a65lsy2b"),
    ("почемужеонинеговорятпорусски", "b1abfaaepdrnnbgefbadotcwatmq2g4l"),
    ("pročprostěnemluvíčesky", "proprostnemluvesky-uyb24dma41a"),
    ("a💩\u{10ffff}", "a-xb3sl3265f"),
  )
  expect encode(text) == encoded and decode(encoded) == text
}

test "any text reads back the same" (text: Text) { expect decode(encode(text)) == text }

test "a number that's cut short, is too large or is no character spells nothing" {
  for encoded in ["0", "mller-kv", "a_", "ü-a", "ib9b", "en32g"] { expect decode(encoded) is none }
  expect decode("9".repeat(250) + "a") is none
}

test "any digits spell nothing, or else the one text that they're the spelling of" (
  picks: List<u8>,
) {
  encoded = picks.map(pick => Text("{Char(digits[pick % 36])}")).join("")
  if decode(encoded) is some(text) { expect encode(text) == encoded }
}
