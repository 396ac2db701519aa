// A domain with accents is also spelled in ASCII, so müller.example is xn--mller-kva.example. Some
// browsers send one as a person joins and some the other, and it's saved as it came.
import charset

// Gives the address as it's saved, and then in both spellings, unless its domain spells nothing.
pub fn spellings_of(email: Str) -> List<Text> {
  (mailbox, some(domain)) = email.cut_last('@') else return [email]
  :ascii(in_ascii) = charset.url_host_to_ascii(domain) else return [email]
  [email, "{mailbox}@{in_ascii}", "{mailbox}@{charset.host_to_unicode(in_ascii)}"]
}
