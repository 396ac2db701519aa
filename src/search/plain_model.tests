// This makes up reviews and searches, pages through each search as each person, and compares what
// they find with a plain list that's searched by the rules in NOTES.md.
import server/scenarios { TestClient, anonymous }
import ../feed
import ../helpers/accounts { joined, signed_in }
import ../helpers/reviews { leaving_contact, post_review }
import ../main { play }
import ../state { ContactDetails, SomeWords }

type Person = ann | bo | cy | owner | visitor

// Text is made of so few pieces that a search often matches.
table Piece | text: Str {
  one       | "1"
  two       | "2"
  twelve    | "12"
  spaced    | "1-2"
  space     | " "
  plus      | "+"
  bracketed | "(1)"
  dot       | "."
  at        | "@"
  letter    | "N"
}

type Pieces = List<Piece> where it.size <= 4

fn text_of(pieces: Pieces) -> Text { pieces.map(piece => piece.text).join("") }

data Sample { words: Pieces, contact: Pieces }
type Samples = List<Sample> where 1 <= it.size <= 15
type Searches = List<Pieces> where 1 <= it.size <= 12

data PlainReview { id: Text, customer: Person, words: Text, contact: Text }

test "the server finds what a plain search does" (samples: Samples, searches: Searches)
    with scenarios {
  set_time_limit(5m)
  play(() => {
    clients = [joined("ann"), joined("bo"), joined("cy"), signed_in("owner"), anonymous()]
    var reviews = List<PlainReview>()
    for number in 0..15 {
      (sample, customer) = (samples[number % samples.size], Person.all[number % 3])
      words = SomeWords.of("Job {text_of(sample.words)}") else panic("that's short enough")
      contact = ContactDetails.of(text_of(sample.contact)) else panic("that's short enough")
      client = clients[Int(customer)]
      id = post_review(client, 4, "2027-02-{number + 10}", words: words)
      _ = client.send(leaving_contact(id, contact))
      reviews.push(PlainReview { id, customer, words, contact })
    }

    for search in searches.map(text_of) {
      for searcher in Person.all {
        found = reviews.filter(it => search.words().all(word => it.has(word, searcher)))
        expect ids_on_every_page(clients[Int(searcher)], search)
          == found.reversed().map(it => copy it.id)
      }
    }
  })
}

fn PlainReview.has(self, word: Str, searcher: Person) -> Bool {
  contact = if searcher is :owner or searcher == @customer { @contact } else { "" }
  email: Text = if searcher is :owner { "{@customer.name}@example.com" } else { "" }
  parts: List<Text> = [@customer.name, "Brakes", @words, contact, email]
  is_number =
    word.bytes.any(it => it.is_digit()) and word.bytes.all(it => "0123456789-+()".bytes.has(it))

  parts.any(part => part.lower_ascii().contains(word.lower_ascii()))
    or (is_number and only_digits(contact).contains(only_digits(word)))
}

fn only_digits(text: Str) -> List<u8> { text.bytes.filter(it => it.is_digit()) }

fn ids_on_every_page(searcher: TestClient, search: Str) -> List<Text> {
  var ids = List<Text>(), after = ""
  loop {
    page = searcher.send(Server.feed.list(:everything, search, after))
    for story in page.stories { ids.push(story.opening.id) }
    after = page.next else return ids
  }
}
