// Whose turn it is: the reviews that wait for the owner, and a customer's own.
import fields
import server/backend { Now, User }
import ./access
import ./account
import ./feed { Story }
import ./recovery { is_happy }
import ./state { Review, State }

pub data WaitingReview {
  id: Text,
  subject: Text,
  words: Text,
  customer: Text,
  stars: Int,
  written_at: Moment,
}

pub WaitingReview is fields.Fields

// Gives the oldest first.
export query to_answer(user: User, db: State) -> List<WaitingReview> {
  claim succeeds == access.is_owner(user)

  // No customer who is waiting for this owner is left off their list.
  claim if succeeds {
    every id: Text {
      result.any(waiting => waiting.id == id)
        == (db.reviews.row(id) is some(review)
          and review.answer is none
          and review.customer_id != user.id)
    }
  }

  access.reviews_to_answer(db, user).map(((id, review)) => WaitingReview {
    id,
    subject: review.visit.subject,
    words: review.first.words,
    customer: account.name_of(db, review.customer_id),
    stars: review.first.stars,
    written_at: review.first.given_at,
  })
}

pub data OwnReview { story: Story, is_my_turn: Bool }

// Gives the newest first.
export query my_reviews(user: User, db: State, now: Now) -> List<OwnReview> {
  claim succeeds and every own in result { own.story.is_as_saved(db, now) }
  claim succeeds and every id: Text {
    result.any(own => own.story.opening.id == id) == (db.reviews.row(id)?.customer_id == user.id)
  }

  access.own_reviews(db, user).reversed().map(((id, review)) => OwnReview {
    story: Story(db, now, id, review),
    is_my_turn: awaits_second_word(user, review),
  })
}

// How many reviews wait for this person.
export query count(user: User?, db: State) -> Int by anyone {
  // A customer's count goes by nothing but their own reviews.
  claim succeeds
    and result == match user {
      none => 0
      some(owner) if access.is_owner(owner) => to_answer(owner, db).size
      some(customer) => access.own_reviews(db, customer).count(((_, review)) => {
        review.first.stars <= 3 and review.answer is not none and review.second is none
      })
    }

  member = user else return 0
  if access.is_owner(member) { return access.reviews_to_answer(db, member).size }
  access.own_reviews(db, member).count(((_, review)) => awaits_second_word(member, review))
}

// A customer who was happy may rate again too, but isn't reminded to.
fn awaits_second_word(user: User, review: Review) -> Bool {
  access.may(:rate_again, user, review) and review.second is none and not is_happy(review.first)
}
