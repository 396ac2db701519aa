// The owner's one answer to a review.
import calls { Seen }
import server/backend { Tx, User }
import ./access
import ./feed { Opening }
import ./review_mail
import ./state { Answer, Remedy, Review, SomeWords, State }

// An answer fixes the first rating, so it's refused if the owner hasn't seen the latest one.
export mutation send(
  user: User,
  edit db: State,
  edit tx: Tx,
  seen: Seen<Opening>,
  remedy: Remedy,
  words: SomeWords,
) {
  id = seen.value.id
  review = access.review_to(:answer, db, user, id)
  seen.check_unchanged(Opening(id, review))

  answer = Answer { owner_id: user.id, remedy, words, given_at: tx.now }
  db.reviews.put(id, Review { ..review, answer })
  review_mail.tell_customer(edit tx, id, review)
}
