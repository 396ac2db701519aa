// Which reviews a search finds. The files beside this one say how its words and a review's parts
// are read. feed.stet pages through what's found, and access.stet says who may search what.
import text_search
import server/backend { User }
import server/members { Members }
import ../access { PrivateParts }
import ../account
import ../state { Review, State }
import ./plain_forms { digits_of, plain_text }
import ./spellings { spellings_of }
import ./terms { Term }

// With nothing to look for, the list reads only as many reviews as fill its page.
pub fn parts_to_search(
  db: State,
  accounts: Members,
  user: User?,
  terms: [Term],
) -> Map<Text, PrivateParts> {
  if terms.is_empty() { Map() } else { access.private_parts(db, accounts, user) }
}

// `private` is what `parts_to_search` gave for this review, if anything.
pub fn mentions_all(db: State, review: Review, private: PrivateParts?, terms: [Term]) -> Bool {
  claim if terms.is_empty() { result }

  parts: List<Text> = [
    account.name_of(db, review.customer_id),
    review.visit.subject,
    review.first.words,
    review.answer?.words else "",
    review.second?.words else "",
    private?.contact else "",
    spellings_of(private?.email else "").join(" "),
  ]
  text = text_search.fold(plain_text(parts.join(" ")))
  contact_digits = digits_of(private?.contact else "")
  terms.all(term => {
    text.contains(term.folded) or (term.digits is some(digits) and contact_digits.contains(digits))
  })
}
