// Punycode (RFC 3492), which spells any text in ASCII. It lists the text's ASCII characters, and
// then a number for each of the others, which says what to insert and where.

const digits = "abcdefghijklmnopqrstuvwxyz0123456789"
const base = 36
const first_code = 128
const first_bias = 72
const last_code = 0x10ffff

pub fn encode(text: Str) -> Text {
  var codes = List<Int>(), encoded = ""
  for c in text.chars {
    codes.push(Int(c))
    if Int(c) < first_code { encoded.push_char(c) }
  }

  ascii_count = encoded.size
  if ascii_count > 0 { encoded.push('-') }
  var placed: Int = ascii_count, current = first_code, delta = 0, bias = first_bias
  for next in codes.sorted() {
    if next < current { continue }
    delta += (next - current) * (placed + 1)
    for code in codes {
      if code < next { delta += 1 }
      if code != next { continue }
      encoded.add(number_text(delta, bias))
      bias = next_bias(delta, placed + 1, is_first: placed == ascii_count)
      delta = 0
      placed += 1
    }

    delta += 1
    current = next + 1
  }

  encoded
}

// Gives none if `encoded` spells nothing. Its digits have to be in lower case.
pub fn decode(encoded: Str) -> Text? {
  if not encoded.is_ascii() { return none }
  (ascii, numbers) = match encoded.cut_last('-') {
    (before, some(after)) => (before, after)
    (whole, none) => ("", whole)
  }

  var chars = ascii.bytes.map(byte => Char(byte))
  var at = 0, code = first_code, place = 0, bias = first_bias
  while at < numbers.size {
    decreases numbers.size - at

    places = chars.size + 1
    delta = try read_number(numbers, edit at, bias, limit: last_code * places)
    bias = next_bias(delta, places, is_first: chars.size == ascii.size)
    code += (place + delta) / places
    place = (place + delta) % places
    chars.insert(place, try Char.of(code))
    place += 1
  }

  chars.map(c => Text("{c}")).join("")
}

// A number comes least digit first, and ends at the first digit that's below its threshold.
fn threshold(position: Int, bias: Int) -> Int { (base * (position + 1) - bias).clamp(1, 26) }

fn number_text(number: Int, bias: Int) -> Text {
  var text = "", rest = number
  loop {
    decreases rest

    least = threshold(text.size, bias)
    if rest < least { return text + digits[rest..rest + 1] }
    digit = least + (rest - least) % (base - least)
    text.add(digits[digit..digit + 1])
    rest = (rest - least) / (base - least)
  }
}

fn read_number(text: Str, edit at: Int, bias: Int, limit: Int) -> Int? {
  var number = 0, weight = 1
  for position, byte in text.bytes[at..] {
    digit = try digits.bytes.find(byte)
    number += digit * weight
    if number > limit { return none }
    least = threshold(position, bias)
    if digit < least {
      at += position + 1
      return number
    }

    weight *= base - least
  }

  none
}

// This fits the thresholds to the last number. Its constants are the RFC's.
fn next_bias(delta: Int, places: Int, is_first: Bool) -> Int {
  var scaled = delta / (if is_first { 700 } else { 2 }), bias = 0
  scaled += scaled / places
  while scaled > 455 {
    decreases scaled

    scaled /= 35
    bias += base
  }

  bias + base * scaled / (scaled + 38)
}
