// A customer writes a review, and may change or withdraw it until the owner answers.
import calls { Edit, Seen }
import time
import server/backend { Now, Tx, User }
import ../share/visible { check_visible, is_visible, message_for_blank }
import ./access
import ./account
import ./feed { Opening, Story }
import ./review_mail
import ./state { Rating, Review, SomeWords, Stars, State, Subject, UserName, Visit }

pub data FirstWord { subject: Subject, day: time.Date, stars: Stars, words: SomeWords }

spec fn says(review: Review, typed: FirstWord) -> Bool {
  review.visit.subject == typed.subject
    and review.visit.day == typed.day
    and review.first.stars == typed.stars
    and review.first.words == typed.words
}

fn FirstWord.new(review: Review) -> FirstWord {
  claim says(review, result)

  Review { visit, first, .. } = review
  FirstWord { subject: visit.subject, day: visit.day, stars: first.stars, words: first.words }
}

fn FirstWord.visit(self) -> Visit { Visit { subject: @subject, day: @day } }

const enter_subject = message_for_blank<Subject>()
const enter_words = message_for_blank<SomeWords>()

fn FirstWord.check_text(self, saved: Review?) {
  check_visible(@subject, saved?.visit.subject, "subject", enter_subject)
  check_visible(@words, saved?.first.words, "words", enter_words)
}

// Says why the user can't write a review just now, so that they're told before they type one.
export query obstacle(user: User, db: State, now: Now) -> Text? {
  // It goes by nothing but the user's role and their own reviews, just as `write` does.
  claim succeeds
    and if access.is_owner(user) {
      result == "An owner can't rate their own business."
    } else if has_room(db, user, now) {
      result is none
    } else {
      result == "You can write 5 reviews in 30 days. Please come back later."
    }

  check_may_write(db, user, now) catch refusal { return refusal.message }
  none
}

// `name` is the one that the customer was told it would be published under. Returns the new
// review's id.
export mutation write(
  user: User,
  edit db: State,
  edit tx: Tx,
  name: UserName,
  typed: FirstWord,
) -> Text {
  claim succeeds
    == (not access.is_owner(user)
      and not account.is_owner_now(old tx.members, user.id)
      and name == account.name_of(old db, user.id)
      and is_visible(typed.subject)
      and is_visible(typed.words)
      and has_room(old db, user, old tx.now)
      and is_open_day(old db, user, typed.day, old tx.now))

  // What was typed is saved as the user's, in a new review, and no other review changes.
  claim if succeeds {
    db.reviews.row(result) is some(saved)
      and says(saved, typed)
      and saved.customer_id == user.id
      and saved.first.given_at == old tx.now
      and saved.first.edited_at is none
      and saved.answer is none
  }

  // Its readers get the name that its customer saw.
  claim if succeeds {
    db.reviews.row(result) is some(saved) and Story(db, old tx.now, result, saved).customer == name
  }

  claim if succeeds {
    (old db.reviews).row(result) is none and db.reviews.differs_only_at(old db.reviews, result)
  }

  access.check_may_still_rate(tx.members, user)
  check_may_write(db, user, tx.now)
  typed.check_text(none)
  check_day(db, user, typed.day, tx.now)
  if name != account.name_of(db, user.id) {
    fail calls.invalid("Your name has changed. Check it, and then publish your review.")
  }

  id = tx.new_id()
  first = Rating { stars: typed.stars, words: typed.words, given_at: tx.now }
  review = Review { customer_id: user.id, visit: typed.visit(), first }
  db.reviews.insert(id, review)
  review_mail.tell_owners_if_unhappy(edit db, edit tx, id, review)
  id
}

export mutation revise(
  user: User,
  edit db: State,
  edit tx: Tx,
  id: Text,
  change: Edit<FirstWord>,
) -> FirstWord {
  claim succeeds
    == (access.review_to(:revise, old db, user, id) returns was
      and change.over(FirstWord(was)) returns wanted
      and (wanted.subject == was.visit.subject or is_visible(wanted.subject))
      and (wanted.words == was.first.words or is_visible(wanted.words))
      and (wanted.day == was.visit.day or is_open_day(old db, user, wanted.day, old tx.now)))

  // What was typed is saved on this review and no other. If that's a change, the rating says when.
  claim if succeeds {
    (old db.reviews).row(id) is some(was)
      and db.reviews.row(id) is some(saved)
      and result == change.over(FirstWord(was))
      and says(saved, result)
      and saved == Review { ..was, visit: saved.visit, first: saved.first }
      and saved.first.given_at == was.first.given_at
      and if says(was, result) { saved == was } else { saved.first.edited_at == old tx.now }
  }

  claim db.reviews.differs_only_at(old db.reviews, id)

  review = access.review_to(:revise, db, user, id)
  typed = change.over(FirstWord(review))
  if typed == FirstWord(review) { return typed }
  typed.check_text(review)
  if typed.day != review.visit.day { check_day(db, user, typed.day, tx.now) }

  first = Rating { ..review.first, stars: typed.stars, words: typed.words, edited_at: tx.now }
  revised = Review { ..review, visit: typed.visit(), first }
  db.reviews.put(id, revised)
  review_mail.tell_owners_if_unhappy(edit db, edit tx, id, revised)
  typed
}

export mutation withdraw(user: User, edit db: State, seen: Seen<Opening>) {
  claim succeeds
    == (access.review_to(:withdraw, old db, user, seen.value.id) returns was
      and was.visit == seen.value.visit
      and was.first == seen.value.first)

  // This review goes, and the others stay, with their contact details.
  claim if succeeds { db.reviews.row(seen.value.id) is none }
  claim db.reviews.differs_only_at(old db.reviews, seen.value.id)
  claim every id: Text {
    id == seen.value.id or db.contact(id) == (old db).contact(id)
  }

  id = seen.value.id
  review = access.review_to(:withdraw, db, user, id)
  seen.check_unchanged(Opening(id, review))
  db.reviews.remove(id)
  db.set_contact(id, none)
}

// Without these limits, one account could bury the averages under a year of made-up visits.
const most_recent_reviews = 5
const recent_days = 30

spec fn has_room(db: State, user: User, now: Moment) -> Bool {
  access.own_reviews(db, user).count(((_, review)) => review.first.given_at > now - 24h * 30) < 5
}

fn check_may_write(db: State, user: User, now: Moment) {
  access.check_may_rate(user)
  since = now - 24h * recent_days
  recent = access.own_reviews(db, user).count(((_, review)) => review.first.given_at > since)
  if recent >= most_recent_reviews {
    fail calls.invalid(
      "You can write {most_recent_reviews} reviews in {recent_days} days. Please come back later."
    )
  }
}

// The server doesn't know the customer's time zone, and the earliest is this far ahead of UTC.
const furthest_ahead = 14h
const a_year = 24h * 365

// Whether `day` is in the past year, and the user hasn't reviewed a visit on it.
spec fn is_open_day(db: State, user: User, day: time.Date, now: Moment) -> Bool {
  is_reviewed = any id: Text {
    db.reviews.row(id) is some(review) and review.customer_id == user.id and review.visit.day == day
  }

  time.date(now - 24h * 365) <= day <= time.date(now + 14h) and not is_reviewed
}

fn check_day(db: State, user: User, day: time.Date, now: Moment) {
  if day > time.date(now + furthest_ahead) {
    fail calls.invalid("That day hasn't come yet.", field: "day")
  }

  if day < time.date(now - a_year) {
    fail calls.invalid("Choose a visit from the past year.", field: "day")
  }

  if access.own_reviews(db, user).any(((_, review)) => review.visit.day == day) {
    fail calls.invalid("You've already reviewed your visit on that day.", field: "day")
  }
}
