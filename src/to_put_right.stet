// The promises that are owed.
import fields
import time
import server/backend { Now, User }
import ./access
import ./account
import ./standing { PromiseStanding, is_owed, standing_of }
import ./state { Promise, Remedy, State }

// `id` is the review's, and `contact` is empty if the customer has left none.
pub data OwedPromise {
  id: Text,
  customer: Text,
  contact: Text,
  subject: Text,
  remedy: Remedy,
  due: time.Date,
  standing: PromiseStanding,
  answered_at: Moment,
  marked_at: Moment?,
  may_mark: Bool,
}

pub OwedPromise is fields.Fields

fn OwedPromise.new(db: State, owner: User, now: Moment, id: Str, promise: Promise) -> OwedPromise {
  claim result.id == id and result.due == promise.due
  claim result.answered_at == db.reviews.row(id)?.answer?.given_at

  review = db.reviews.get(id) else panic("an answered review stays")
  answer = review.answer else panic("a promise is made with its answer")
  OwedPromise {
    id,
    customer: account.name_of(db, review.customer_id),
    contact: access.contact_details(db, owner, id) else panic("an owner may read them"),
    subject: review.visit.subject,
    remedy: answer.remedy,
    due: promise.due,
    standing: standing_of(promise, now),
    answered_at: answer.given_at,
    marked_at: promise.marked_at,
    may_mark: access.may_mark(db, owner, id),
  }
}

// Gives the earliest due first, and then the earliest answered.
export query list(user: User, db: State, now: Now) -> List<OwedPromise> {
  claim succeeds == access.is_owner(user)
  claim if succeeds {
    every id: Text {
      result.any(row => row.id == id) == (db.promises.row(id) is some(promise) and is_owed(promise))
    }
  }

  claim if succeeds {
    every i in 1..result.size { may_follow(result[i - 1], result[i]) }
  }

  claim if succeeds { result.size == count(user, db) }

  access.owed_promises(db, user)
    .map(((id, promise)) => OwedPromise(db, user, now, id, promise))
    .sorted_by(row => (row.due.day_number(), row.answered_at))
}

spec fn may_follow(earlier: OwedPromise, later: OwedPromise) -> Bool {
  days = later.due.day_number() - earlier.due.day_number()
  days > 0 or (days == 0 and earlier.answered_at <= later.answered_at)
}

// Every screen asks for this, so anyone but an owner gets 0 and not a refusal.
export query count(user: User?, db: State) -> Int by anyone {
  claim succeeds and (result == 0 or (user is some(member) and access.is_owner(member)))

  if user is some(owner) and access.is_owner(owner) {
    access.owed_promises(db, owner).size
  } else {
    0
  }
}
