// A domain with accents is also spelled in ASCII, so müller.example is xn--mller-kva.example. Some
// browsers send one as a person joins and some the other, and it's saved as it came.
import unicode
import ./punycode

const ascii_prefix = "xn--"

// Gives the address as it's saved, and then in both spellings if it has two.
pub fn spellings_of(email: Str) -> List<Text> {
  (mailbox, some(saved_domain)) = email.cut_last('@') else return [email]
  if saved_domain.is_ascii() and not saved_domain.lower_ascii().contains(ascii_prefix) {
    return [email]
  }

  domain = unicode.nfc(unicode.lower_simple(saved_domain))
  labels = domain.split('.').list()
  [
    email,
    "{mailbox}@{labels.map(in_ascii).join(".")}",
    "{mailbox}@{labels.map(with_accents).join(".")}",
  ]
}

fn in_ascii(label: Str) -> Text {
  if label.is_ascii() { label } else { ascii_prefix + punycode.encode(label) }
}

// A label that spells nothing, or nothing but ASCII, stays as it is.
fn with_accents(label: Str) -> Text {
  encoded = label.strip_prefix(ascii_prefix) else return label
  if punycode.decode(encoded) is some(decoded) and not decoded.is_ascii() { decoded } else { label }
}
