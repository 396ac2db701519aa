// The customer's second rating, which they may give once the owner has answered.
import calls { Edit }
import server/backend { Tx, User }
import ./access
import ./state { Rating, Review, Stars, State, Words }

pub data SecondWord { stars: Stars, words: Words }

export mutation give(user: User, edit db: State, edit tx: Tx, id: Text, typed: SecondWord) {
  review = access.review_to(:rate_again, db, user, id)
  if review.second is not none {
    fail calls.invalid("You've already given a second rating. You can change that one instead.")
  }

  second = Rating { stars: typed.stars, words: typed.words, given_at: tx.now }
  db.reviews.put(id, Review { ..review, second })
}

export mutation revise(
  user: User,
  edit db: State,
  edit tx: Tx,
  id: Text,
  change: Edit<SecondWord>,
) -> SecondWord {
  review = access.review_to(:rate_again, db, user, id)
  saved = review.second else fail calls.invalid("You haven't given a second rating yet.")
  as_saved = SecondWord { stars: saved.stars, words: saved.words }
  typed = change.over(as_saved)
  if typed == as_saved { return typed }

  second = Rating { ..saved, stars: typed.stars, words: typed.words, edited_at: tx.now }
  db.reviews.put(id, Review { ..review, second })
  typed
}
