// The owner's one answer to a review.
import calls { Seen }
import time
import server/backend { Tx, User }
import ./access
import ./due_day
import ./feed { Opening }
import ./review_mail
import ./state { Answer, NewWords, Promise, Remedy, Review, State }

// An answer fixes the first rating, so it's refused if the owner hasn't seen the latest one.
export mutation send(
  user: User,
  edit db: State,
  edit tx: Tx,
  seen: Seen<Opening>,
  remedy: Remedy,
  words: NewWords,
  due: time.Date?,
) {
  // An owner who may answer is refused just when the review isn't as they saw it, or the due day
  // is wrong. This compares the saved parts, so it would notice if an Opening left one out.
  claim succeeds
    == (access.review_to(:answer, old db, user, seen.value.id) returns was
      and was.visit == seen.value.visit
      and was.first == seen.value.first
      and due_day.check(remedy, due, old tx.now) returns _)

  // What was typed is saved beside the rating that they saw, and no other review changes.
  claim if succeeds {
    db.reviews.row(seen.value.id) is some(saved)
      and saved.answer == Answer { owner_id: user.id, remedy, words, given_at: old tx.now }
      and saved.visit == seen.value.visit
      and saved.first == seen.value.first
      and saved.second is none
  }

  claim db.reviews.differs_only_at(old db.reviews, seen.value.id)

  // A promise begins with the day that was typed, and with no mark or report.
  claim if succeeds and due is some(day) { db.promises.row(seen.value.id) == Promise { due: day } }
  claim db.promises.differs_only_at(old db.promises, seen.value.id)

  id = seen.value.id
  review = access.review_to(:answer, db, user, id)
  seen.check_unchanged(Opening(id, review))
  due_day.check(remedy, due, tx.now)

  answer = Answer { owner_id: user.id, remedy, words, given_at: tx.now }
  db.reviews.put(id, Review { ..review, answer })
  if due is some(day) { db.promises.insert(id, Promise { due: day }) }
  review_mail.tell_customer(edit tx, :owner_has_answered, id, review)
}
