// The reviews, as anyone may read them.
import ./access
import ./account
import ./state { Rating, Review, State, Visit }

// A review as the public reads it. It has no account's id.
pub data Story { key id: Text, customer: Text, visit: Visit, first: Rating }

pub fn story_of(db: State, id: Str, review: Review) -> Story {
  Story {
    id,
    customer: account.name_of(db, review.customer_id),
    visit: review.visit,
    first: review.first,
  }
}

// `next` is what to pass as `after` for the following page, if there is one.
pub data FeedPage { stories: List<Story>, next: Text? }

const page_size = 10

// Gives the newest reviews first.
export query list(db: State, after: Text) -> FeedPage by anyone {
  newest_first = access.public_reviews(db).reversed()
  page = newest_first.page(after, page_size, (id, review) => story_of(db, id, review))
  FeedPage { stories: page.items, next: page.next }
}
