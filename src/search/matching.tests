import time
import server/scenarios { anonymous }
import ../feed
import ../helpers/accounts { joined }
import ../helpers/bike_shop { open_bike_shop }
import ../helpers/characters { plain_form }
import ../helpers/reviews { found_by, post_review }
import ../main { play }
import ../state { Rating, Visit, Words, empty_state }
import ./terms { terms_of }

with scenarios

test "a search looks in each part of a review" {
  play(() => {
    open_bike_shop()
    for word in ["Marcus", "truing", "scratch", "price", "paint"] {
      found = anonymous().send(Server.feed.list(:everything, word, "")).stories
      expect found.map(it => copy it.customer) == ["Marcus"]
    }
  })
}

test "a search minds neither accents nor capitals" {
  play(() => {
    _ = post_review(joined("ann"), 3, subject: "Brakes", words: "I waited in the café.")
    _ = post_review(joined("bo"), 3, subject: "Chain", words: "The cafe was shut.")
    for search in ["cafe", "CAFÉ"] { expect found_by(anonymous(), search) == "Chain Brakes" }
  })
}

test "words that are pasted from a review find it" {
  play(() => {
    _ = post_review(joined("ann"), 1, subject: "Brakes", words: "New brake\u{200b}pads.")
    expect found_by(anonymous(), "brake\u{200b}pads") == "Brakes"
  })
}

// Whether the search finds a review that has these words and these private parts.
fn is_found(words: Str, private: PrivateParts?, search: Str) -> Bool {
  visit = Visit { subject: "Brakes", day: time.date(Moment.epoch()) }
  first = Rating {
    stars: 5,
    words: Words.of(words) else panic("that's short enough"),
    given_at: Moment.epoch(),
  }

  mentions_all(empty_state(), Review { customer_id: "jo", visit, first }, private, terms_of(search))
}

// ## Spellings of a domain

// The second spellings are from Python's Punycode codec.
table Label | accented: Str | ascii: Str {
  plain     | "post"        | "post"
  umlaut    | "müller"      | "xn--mller-kva"
  sharp_s   | "straße"      | "xn--strae-oqa"
  hyphen    | "bücher-24"   | "xn--bcher-24-65a"
  one_only  | "é"           | "xn--9ca"
  cyrillic  | "пример"      | "xn--e1afmkfd"
  greek     | "ελλάς"       | "xn--hxarsa0b"
  arabic    | "مثال"        | "xn--mgbh0fb"
  japanese  | "日本語"      | "xn--wgv71a119e"
  emoji     | "💩"          | "xn--ls8h"
}

// Each label of the domain is saved in either spelling.
type Labels = List<(Label, Bool)> where 1 <= it.size <= 3

fn is_found_by_address(email: Str, search: Str) -> Bool {
  is_found("They squeak.", PrivateParts { contact: "", email }, search)
}

fn address_at(labels: [Str]) -> Text { "jo@{labels.join(".")}.example" }

test "any part of either spelling finds an address, however it was saved" (labels: Labels) {
  saved = address_at(labels.map(((it, is_ascii)) => if is_ascii { it.ascii } else { it.accented }))
  for spelling in [
    address_at(labels.map(it => it.0.accented)),
    address_at(labels.map(it => it.0.ascii)),
  ] {
    for cut in 0..=spelling.size {
      start = spelling.first_bytes(cut)
      expect is_found_by_address(saved, start)
        and is_found_by_address(saved, spelling[start.size..])
    }
  }

  for other in Label.all {
    if other is :one_only or labels.any(it => it.0 == other) { continue }
    expect not is_found_by_address(saved, other.accented)
    expect not is_found_by_address(saved, other.ascii)
  }
}

test "capitals, loose accents and a label that spells nothing don't hide the other spelling" {
  for domain in ["XN--MLLER-KVA.example", "MÜLLER.example", "mu\u{308}ller.xn--0.example"] {
    for search in ["jo@müller.", "jo@xn--mller-kva."] {
      expect is_found_by_address("jo@{domain}", search)
    }
  }

  expect not is_found_by_address("jo@xn--post-.example", "jo@post.example")
}

test "any address at all is found as it's saved" (start: Text, label: Text) {
  email: Text = "{start}@xn--{label}.example"
  expect is_found_by_address(email, email)
}

// ## Spaces, dashes and invisible characters

fn is_found_by_words(words: Str, search: Str) -> Bool { is_found(words, none, search) }

test "a search and a review agree on each space, dash and invisible character" {
  for code in 0..=0x10ffff {
    plain = plain_form(code) else continue
    c = Char.of(code) else panic("that's a character")
    forms: List<Text> = ["brake{c}pads", "brake{plain}pads"]
    for words in forms {
      expect forms.all(search => is_found_by_words(words, search))
      expect is_found_by_words(words, "brakepads") == plain.is_empty()
    }
  }
}

type Scrap = Text where it.char_count() <= 30

test "whatever is pasted from a review finds it" (before: Scrap, pasted: Scrap, after: Scrap) {
  expect is_found_by_words("{before}{pasted}{after}", pasted)
}
