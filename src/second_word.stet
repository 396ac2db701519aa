// The customer's second rating, which they may give once the owner has answered.
import calls { Edit }
import server/backend { Tx, User }
import ./access
import ./state { Rating, Review, Stars, State, Words }

pub data SecondWord { stars: Stars, words: Words }

export mutation give(user: User, edit db: State, edit tx: Tx, id: Text, typed: SecondWord) {
  claim succeeds
    == (access.review_to(:rate_again, old db, user, id) returns was and was.second is none)

  // What was typed is saved as this review's second rating, and nothing else in any review changes.
  claim if succeeds {
    second_is_now(db, old db, id, Rating {
      stars: typed.stars,
      words: typed.words,
      given_at: old tx.now,
    })
  }

  review = access.review_to(:rate_again, db, user, id)
  if review.second is not none {
    fail calls.invalid("You've already given a second rating. You can change that one instead.")
  }

  second = Rating { stars: typed.stars, words: typed.words, given_at: tx.now }
  db.reviews.put(id, Review { ..review, second })
}

export mutation revise(
  user: User,
  edit db: State,
  edit tx: Tx,
  id: Text,
  change: Edit<SecondWord>,
) -> SecondWord {
  claim succeeds
    == (access.review_to(:rate_again, old db, user, id) returns was
      and was.second is some(earlier)
      and change.over(SecondWord { stars: earlier.stars, words: earlier.words }) returns _)

  // What was typed replaces this review's second rating. If that's a change, the rating says when.
  claim if succeeds {
    (old db.reviews).row(id)?.second is some(earlier)
      and result == change.over(SecondWord { stars: earlier.stars, words: earlier.words })
      and second_is_now(db, old db, id, changed_to(earlier, result, old tx.now))
  }

  review = access.review_to(:rate_again, db, user, id)
  saved = review.second else fail calls.invalid("You haven't given a second rating yet.")
  as_saved = SecondWord { stars: saved.stars, words: saved.words }
  typed = change.over(as_saved)
  if typed == as_saved { return typed }

  second = Rating { ..saved, stars: typed.stars, words: typed.words, edited_at: tx.now }
  db.reviews.put(id, Review { ..review, second })
  typed
}

// Whether this review now has `second`, and the reviews are otherwise as they were `before`.
spec fn second_is_now(db: State, before: State, id: Str, second: Rating) -> Bool {
  before.reviews.row(id) is some(was)
    and db.reviews.row(id) == Review { ..was, second }
    and db.reviews.differs_only_at(before.reviews, id)
}

spec fn changed_to(earlier: Rating, typed: SecondWord, now: Moment) -> Rating {
  if typed.stars == earlier.stars and typed.words == earlier.words { return earlier }
  Rating { stars: typed.stars, words: typed.words, given_at: earlier.given_at, edited_at: now }
}
