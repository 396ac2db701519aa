// Who may see and do what. Queries and mutations get their rows from these functions, and don't
// test the user themselves.
import calls
import server/backend { User }
import server/members
import server/private_rows
import server/store
import ./account { Status }
import ./roles
import ./saved_rank { owner_rank }
import ./standing { is_owed, is_repeat, is_too_early_for }
import ./state { ContactDetails, Outcome, Promise, Review, State }

pub fn is_owner(user: User) -> Bool {
  // The claims below call this too, so only this one would notice a mistake in it.
  claim result == (user.role >= owner_rank)

  roles.with_rank(user.role) is :owner
}

// ## Reading reviews

// Every review is public, and nobody can hide one.
pub fn public_reviews(db: State) -> store.Iter<Text, Review> {
  from db
  claim not result.has_started

  db.reviews.all()
}

// The figures are worked out from these, so none may be left out or come twice.
pub fn every_review(db: State) -> List<Review> {
  claim result == db.reviews.entries().map(entry => entry.1)

  db.reviews.all().values()
}

pub fn public_review(db: State, id: Str) -> Review {
  db.reviews.get(id)
    else fail calls.not_found("That review isn't here. It may have been withdrawn.")
}

// A promise is as public as its answer.
pub fn public_promise(db: State, review_id: Str) -> Promise? { db.promises.get(review_id) }

pub fn every_promise(db: State) -> List<Promise> {
  claim result == db.promises.entries().map(entry => entry.1)

  db.promises.all().values()
}

// The user's own reviews and their ids, oldest first.
pub fn own_reviews(db: State, user: User) -> List<(Text, Review)> {
  // These are all of theirs, once each, and nobody else's.
  claim every (id, review) in result {
    db.reviews.row(id) == review and review.customer_id == user.id
  }

  claim every id: Text {
    if db.reviews.row(id)?.customer_id == user.id { result.map(row => row.0).has(id) }
  }

  claim every j in 0..result.size {
    every i in 0..j { result[i].0 != result[j].0 }
  }

  db.reviews.all_with_key(it => it.customer, user.id).to_list()
}

pub fn reviews_to_answer(db: State, user: User) -> List<(Text, Review)> {
  if not is_owner(user) { fail calls.forbidden(only_owners_answer) }
  db.reviews.all().to_list().filter(((_, review)) => may(:answer, user, review))
}

// This is the only way to look inside a Contact, as main.stet claims. It returns none if `user` may
// not, and "" if the customer has left nothing.
pub fn contact_details(db: State, user: User, review_id: Str) -> ContactDetails? {
  claim if result is not none {
    is_owner(user) or db.reviews.row(review_id)?.customer_id == user.id
  }

  review = try db.reviews.get(review_id)
  if review.customer_id != user.id and not is_owner(user) { return none }
  stored = db.contact(review_id) else return ""
  stored.read(private_rows.read_as(review.customer_id))?.details
}

// The parts of a review that only some people may see. `email` is its customer's.
pub data PrivateParts { contact: Text, email: Text? }

// Gives all that `user` may see, by review id. A match gives away what it matched, so a search is
// handed these and nothing else that's private.
pub fn private_parts(db: State, accounts: members.Members, user: User?) -> Map<Text, PrivateParts> {
  claim every id: Text {
    result.has(id)
      == (user is some(reader)
        and db.reviews.row(id) is some(review)
        and (is_owner(reader) or review.customer_id == reader.id))
  }

  claim every id, parts in result {
    user is some(reader)
      and db.reviews.row(id) is some(review)
      and parts.contact == contact_details(db, reader, id)
      and parts.email
        == (if is_owner(reader) { account.email_of(accounts, review.customer_id) } else { none })
  }

  member = user else return Map()
  reviews = if is_owner(member) { db.reviews.all().to_list() } else { own_reviews(db, member) }
  parts = reviews.map(((id, review)) => {
    contact = contact_details(db, member, id) else panic("its customer and owners may read them")
    email = if is_owner(member) { account.email_of(accounts, review.customer_id) } else { none }
    (id, PrivateParts { contact, email })
  })

  Map.of(parts, it => it)
}

// ## Changing reviews

pub type Action = revise | withdraw | answer | rate_again | set_contact

pub fn check_may_rate(user: User) {
  if is_owner(user) { fail calls.forbidden(owners_dont_rate) }
}

// No call can make a customer an owner, so today this refuses nobody whom `check_may_rate` lets
// through. It's how `write` is proved to keep the rule that its writer is still a customer.
pub fn check_may_still_rate(accounts: members.Members, user: User) {
  if account.is_owner_now(accounts, user.id) { fail calls.forbidden(owners_dont_rate) }
}

// Returns the review if `user` may do `action` to it. Otherwise the page shows why they may not.
pub fn review_to(action: Action, db: State, user: User, id: Str) -> Review {
  claim succeeds == (db.reviews.row(id) is some(saved) and refusal(action, user, saved) is none)
  claim if succeeds { db.reviews.row(id) == result }

  review = public_review(db, id)
  if refusal(action, user, review) is some(reason) { fail calls.forbidden(reason) }
  review
}

// The page offers just these, so it never has to work out the rules for itself.
pub fn allowed_actions(user: User?, review: Review) -> List<Action> {
  member = user else return []
  Action.all.filter(action => may(action, member, review))
}

pub fn may(action: Action, user: User, review: Review) -> Bool {
  refusal(action, user, review) is none
}

fn refusal(action: Action, user: User, review: Review) -> Str? {
  // The rules would all hold if everything were refused, so this says exactly what's allowed.
  spec is_theirs = review.customer_id == user.id
  claim (result is none) == match action {
    :revise => is_theirs and not is_owner(user) and review.answer is none
    :withdraw => is_theirs and review.answer is none
    :answer => is_owner(user) and not is_theirs and review.answer is none
    :set_contact => is_theirs
    :rate_again => is_theirs and not is_owner(user) and review.answer is not none
  }

  reason_against(action, review.customer_id == user.id, is_owner(user), review.answer is not none)
}

// The first row that matches wins.
table reason_against(action: Action, by_author: Bool, by_owner: Bool, is_answered: Bool) -> Str? {
  :answer                | _     | false | _     => only_owners_answer
  :answer                | true  | _     | _     => "You can't answer your own review."
  :answer                | _     | _     | true  => "This review has already had its one answer."
  :answer                | _     | _     | _     => none
  _                      | false | _     | _     => "Only the customer who wrote it can do that."
  :revise or :rate_again | _     | true  | _     => owners_dont_rate
  :revise or :withdraw   | _     | _     | true  => first_word_is_fixed
  :rate_again            | _     | _     | false => "You can rate again once the owner answers."
  _                      | _     | _     | _     => none
}

const only_owners_answer = "Only the owner can answer a review."
const owners_dont_rate = "An owner can't rate their own business."
const first_word_is_fixed = "The owner has answered, so your first rating is now fixed."

// ## Following up promises

// Gives each with its review's id.
pub fn owed_promises(db: State, user: User) -> List<(Text, Promise)> {
  claim if succeeds {
    every id: Text {
      result.any(row => row.0 == id) == (db.promises.row(id) is some(promise) and is_owed(promise))
    }
  }

  if not is_owner(user) {
    fail calls.forbidden("Only an owner can see what's to be put right.")
  }

  db.promises.all().to_list().filter(((_, promise)) => is_owed(promise))
}

pub type PromiseAction = mark_done | report

// Returns the review's promise if `user` may do `action` to it.
pub fn promise_to(action: PromiseAction, db: State, user: User, id: Str) -> Promise {
  claim succeeds
    == (db.reviews.row(id) is some(review) and db.promises.row(id) is some(saved) and match action {
      :mark_done => is_owner(user) and review.customer_id != user.id and is_owed(saved)
      :report => not is_owner(user) and review.customer_id == user.id
    })

  claim if succeeds { db.promises.row(id) == result }

  by_author = public_review(db, id).customer_id == user.id
  promise = db.promises.get(id) else fail calls.forbidden("This review has no promise.")
  if promise_refusal(action, by_author, is_owner(user), is_owed(promise)) is some(reason) {
    fail calls.forbidden(reason)
  }

  promise
}

pub fn may_mark(db: State, user: User?, id: Str) -> Bool {
  member = user else return false
  _ = promise_to(:mark_done, db, member, id) catch _ { return false }
  true
}

// The page offers just these, which are the reports that are allowed and would change something.
pub fn open_reports(db: State, user: User?, now: Moment, id: Str) -> List<Outcome> {
  member = user else return []
  promise = promise_to(:report, db, member, id) catch _ { return [] }
  Outcome.all.filter(it => not is_repeat(it, promise) and not is_too_early_for(it, promise, now))
}

table promise_refusal(action: PromiseAction, by_author: Bool, by_owner: Bool, owed: Bool) -> Str? {
  :mark_done | _     | false | _     => "Only an owner can mark a promise done."
  :mark_done | true  | _     | _     => "You can't mark the promise on your own review."
  :mark_done | _     | _     | false => "This promise is no longer owed."
  :report    | false | _     | _     => "Only the customer who was promised it can report."
  :report    | _     | true  | _     => "An owner can't report on their own business."
  _          | _     | _     | _     => none
}

// ## Managing accounts

pub fn has_reviews(db: State, member_id: Str) -> Bool {
  claim result == any id: Text { db.reviews.row(id)?.customer_id == member_id }

  not db.reviews.all_with_key(it => it.customer, member_id).keys().is_empty()
}

// What an owner might ask to do to someone else's account.
pub type AccountAction = promote | demote | disable | enable | withdraw_invitation

// Returns the account's status if an owner may do `action` to it. Stet refuses them their own.
pub fn account_to(action: AccountAction, db: State, accounts: members.Members, id: Str) -> Status {
  status = account.status(accounts, id) else fail calls.not_found()
  if account_refusal(action, db, id, status) is some(reason) { fail calls.forbidden(reason) }
  status
}

// People offers just these, which are what's allowed and would change something.
pub fn account_actions(db: State, id: Str, status: Status) -> List<AccountAction> {
  AccountAction.all.filter(action => {
    changes_it = match action {
      :demote => status.role is :owner
      :disable => not status.is_disabled
      :enable => status.is_disabled
      :promote | :withdraw_invitation => true
    }

    changes_it and account_refusal(action, db, id, status) is none
  })
}

fn account_refusal(action: AccountAction, db: State, id: Str, status: Status) -> Text? {
  claim (result is none) == match action {
    :promote => false
    :demote => not status.is_invited
    :disable => status.role is :owner and not status.is_invited and not has_reviews(db, id)
    :enable => true
    :withdraw_invitation => status.is_invited
  }

  match action {
    :promote => "Someone becomes an owner only by accepting an invitation to be one."
    :demote | :disable if status.is_invited => "An invitation can only be withdrawn or sent again."
    :disable if status.role is :customer => "A customer can't be disabled."
    // Saved data may have an owner with reviews, whose second word is still theirs.
    :disable if has_reviews(db, id) => "They've written a review, so they can't be disabled."
    :withdraw_invitation if not status.is_invited => "They've already joined."
    else => none
  }
}
