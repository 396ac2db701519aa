// Whose turn it is: the reviews that wait for the owner, and a customer's own.
import fields
import server/backend { Now, User }
import ./access
import ./account
import ./feed { Story }
import ./recovery { is_happy }
import ./standing { awaits_report, standing_of }
import ./state { Promise, Review, State }

pub data WaitingReview {
  id: Text,
  subject: Text,
  words: Text,
  customer: Text,
  stars: Int,
  written_at: Moment,
}

pub WaitingReview is fields.Fields

// Gives the oldest first.
export query to_answer(user: User, db: State) -> List<WaitingReview> {
  claim succeeds == access.is_owner(user)

  // No customer who is waiting for this owner is left off their list.
  claim if succeeds {
    every id: Text {
      result.any(waiting => waiting.id == id)
        == (db.reviews.row(id) is some(review)
          and review.answer is none
          and review.customer_id != user.id)
    }
  }

  access.reviews_to_answer(db, user).map(((id, review)) => WaitingReview {
    id,
    subject: review.visit.subject,
    words: review.first.words,
    customer: account.name_of(db, review.customer_id),
    stars: review.first.stars,
    written_at: review.first.given_at,
  })
}

// What a customer is reminded to do.
pub type Turn = report | rate_again

pub data OwnReview { story: Story, turn: Turn? }

// Gives the newest first.
export query my_reviews(user: User, db: State, now: Now) -> List<OwnReview> {
  claim succeeds and every own in result { own.story.is_as_saved(db, now) }
  claim succeeds and every id: Text {
    result.any(own => own.story.opening.id == id) == (db.reviews.row(id)?.customer_id == user.id)
  }

  access.own_reviews(db, user).reversed().map(((id, review)) => OwnReview {
    story: Story(db, now, id, review),
    turn: turn_of(user, review, access.public_promise(db, id), now),
  })
}

// How many reviews wait for this person.
export query count(user: User?, db: State, now: Now) -> Int by anyone {
  // A customer's count goes by nothing but their own reviews, and the promises on those.
  claim succeeds
    and result == match user {
      none => 0
      some(owner) if access.is_owner(owner) => to_answer(owner, db).size
      some(customer) => access.own_reviews(db, customer)
        .count(((id, review)) => is_counted(review, db.promises.row(id), now))
    }

  member = user else return 0
  if access.is_owner(member) { return access.reviews_to_answer(db, member).size }
  access.own_reviews(db, member).count(((id, review)) => {
    turn_of(member, review, access.public_promise(db, id), now) is not none
  })
}

spec fn is_counted(review: Review, promise: Promise?, now: Moment) -> Bool {
  if review.answer is none { return false }
  by_ratings = review.first.stars <= 3 and review.second is none
  made = promise else return by_ratings
  match standing_of(made, now) {
    :promised => false
    :said_done => true
    :not_received if made.is_marked_since_report => true
    else => by_ratings
  }
}

fn turn_of(user: User, review: Review, promise: Promise?, now: Moment) -> Turn? {
  if not access.may(:rate_again, user, review) { return none }
  if promise is some(made) {
    if awaits_report(made) { return :report }
    if standing_of(made, now) is :promised { return none }
  }

  // A customer who was happy may rate again too, but isn't reminded to.
  if review.second is none and not is_happy(review.first) { :rate_again } else { none }
}
