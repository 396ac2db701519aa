// The reviews, as anyone may read them.
part paging

import calls
import server/backend { Now, Request, User }
import server/members { Members }
import server/saved_state
import ./access
import ./access { Action, PrivateParts }
import ./account
import ./recovery { Recovery, recovery_of }
import ./search/matching { mentions_all, parts_to_search }
import ./search/terms { Term, terms_of }
import ./standing { Progress, is_repeat, is_too_early_for }
import ./state { database, Answer, Outcome, Rating, Remedy, Review, State, Visit }

// How a review begins. Whoever answers or withdraws one passes this back as they saw it, and is
// refused if it has changed since.
pub data Opening { id: Text, visit: Visit, first: Rating }

pub fn Opening.new(id: Str, review: Review) -> Opening {
  Opening { id, visit: review.visit, first: review.first }
}

pub data Reply { remedy: Remedy, words: Text, given_at: Moment }

fn Reply.new(answer: Answer) -> Reply {
  Reply { remedy: answer.remedy, words: answer.words, given_at: answer.given_at }
}

// A review's three parts, as the public reads them. It has no account's id.
pub data Story {
  customer: Text,
  opening: Opening,
  answer: Reply?,
  promise: Progress?,
  second: Rating?,
  recovery: Recovery?,
}

// Whether every part of this is what's saved under its id, and no part is missing.
pub spec fn Story.is_as_saved(self, db: State, now: Moment) -> Bool {
  review = db.reviews.row(@opening.id) else return false
  has_same_answer = match (@answer, review.answer) {
    (none, none) => true
    (some(shown), some(saved)) => shown.remedy == saved.remedy
      and shown.words == saved.words
      and shown.given_at == saved.given_at
    else => false
  }

  @customer == (db.names.row(review.customer_id) else "A customer")
    and @opening.visit == review.visit
    and @opening.first == review.first
    and has_same_answer
    and @promise == db.promises.row(@opening.id).map(saved => Progress(saved, now))
    and @second == review.second
    and @recovery == recovery_of(review)
}

pub fn Story.new(db: State, now: Moment, id: Str, review: Review) -> Story {
  claim result.opening.id == id
  claim if db.reviews.row(id) == review { result.is_as_saved(db, now) }

  Story {
    customer: account.name_of(db, review.customer_id),
    opening: Opening(id, review),
    answer: review.answer.map(answer => Reply(answer)),
    promise: access.public_promise(db, id).map(promise => Progress(promise, now)),
    second: review.second,
    recovery: recovery_of(review),
  }
}

// One review, and what this reader may do with it.
pub data StoryPage {
  story: Story,
  allowed: List<Action>,
  may_mark: Bool,
  may_report: List<Outcome>,
}

export query one(user: User?, db: State, now: Now, id: Text) -> StoryPage by anyone {
  // Every review can be read by everyone, and they all read the same.
  claim succeeds == (db.reviews.row(id) is not none)
  claim if succeeds {
    result.story.opening.id == id and result.story.is_as_saved(db, now)
  }

  // The page draws a form only for what's listed, so leaving one out would be a refusal too.
  claim if succeeds {
    every action: Action {
      result.allowed.has(action)
        == (user is some(member) and access.review_to(action, db, member, id) returns _)
    }
  }

  claim if succeeds {
    result.may_mark
      == (user is some(member) and access.promise_to(:mark_done, db, member, id) returns _)
  }

  claim if succeeds {
    every outcome: Outcome {
      result.may_report.has(outcome)
        == (user is some(member)
          and access.promise_to(:report, db, member, id) returns promise
          and not is_repeat(outcome, promise)
          and not is_too_early_for(outcome, promise, now))
    }
  }

  review = access.public_review(db, id)
  StoryPage {
    story: Story(db, now, id, review),
    allowed: access.allowed_actions(user, review),
    may_mark: access.may_mark(db, user, id),
    may_report: access.open_reports(db, user, now, id),
  }
}

// `next` is what to pass as `after` for the following page, if there is one.
pub data FeedPage { stories: List<Story>, next: Text? }

// A review is still open if it's unhappy, and has no second rating yet.
pub type Filter = everything | won_back | not_won_back | still_open

table Filter.admits(self, recovery: Recovery?) -> Bool {
  :everything   | _                        => true
  :won_back     | some(:won_back)          => true
  :not_won_back | some(:not_won_back)      => true
  :still_open   | some(:awaiting_owner)    => true
  :still_open   | some(:awaiting_customer) => true
  _             | _                        => false
}

spec fn Filter.describes(self, review: Review) -> Bool {
  is_unhappy = review.first.stars <= 2
  match self {
    :everything => true
    :won_back => is_unhappy and review.second is some(second) and second.stars >= 4
    :not_won_back => is_unhappy and review.second is some(second) and second.stars <= 3
    :still_open => is_unhappy and review.second is none
  }
}

// Anyone can search, so this limits the work that they can ask for.
const longest_search = 100

// Gives the newest reviews first. A query that takes the State can't read the accounts, which have
// the email addresses, so this fetches both.
export query list(
  user: User?,
  request: Request,
  now: Now,
  filter: Filter,
  search: Text,
  after: Text,
) -> FeedPage by anyone {
  // The proofs of paging and of privacy are about `list_for`, so this only passes on its reply.
  claim before list_for(reader, _, _, at, shown, sought, following) {
    identical((reader, at, shown), (user, now, filter)) and sought == search and following == after
  }

  claim if succeeds {
    any list_for returned page { result == page }
  }

  claim if fails { saved_state.Database.read failed _ }
  claim never uses State.contact except [list_for]

  accounts = database.members()
  database.read(request, db => list_for(user, db, accounts, now, filter, search, after))
}

pub fn list_for(
  user: User?,
  db: State,
  accounts: Members,
  now: Moment,
  filter: Filter,
  search: Str,
  after: Str,
) -> FeedPage {
  claim succeeds == (search.char_count() <= 100)
  claim if succeeds {
    terms = terms_of(search)
    result == page_of(db, parts_to_search(db, accounts, user, terms), now, filter, terms, after)
  }

  if search.char_count() > longest_search { fail calls.invalid("That search is too long.") }
  terms = terms_of(search)
  page_of(db, parts_to_search(db, accounts, user, terms), now, filter, terms, after)
}
