// Cutting the public list into pages, and the proof that those have each review once.
part of feed

const page_size = 10

// The page that follows a review is named by this and its id. Any other `after` is the first page.
const after_prefix = "review-"

fn page_after(id: Str) -> Text {
  claim result.strip_prefix(after_prefix) == id

  after_prefix + id
}

// The store's own `page` would do, but a proof doesn't know which rows it puts on which page.
fn page_of(
  db: State,
  private: Map<Text, PrivateParts>,
  now: Moment,
  filter: Filter,
  terms: [Term],
  after: Str,
) -> FeedPage {
  claim result.stories.size <= 10
  claim is_newest_first(result.stories)
  claim every story in result.stories {
    story.is_as_saved(db, now)
      and is_wanted(db, private, filter, terms, story.opening.id)
      and follows(story.opening.id, after)
  }

  // A review that's wanted is on this page, or on one that follows it.
  claim every id: Text {
    if is_wanted(db, private, filter, terms, id) and follows(id, after) {
      result.stories.any(story => story.opening.id == id)
        or (result.next is some(next) and follows(id, next))
    }
  }

  claim if result.next is some(next) {
    result.stories.size == 10 and next.strip_prefix(after_prefix) == result.stories[9].opening.id
  }

  var stories = List<Story>()
  for row in access.public_reviews(db).before(after.strip_prefix(after_prefix)).reversed() {
    invariant stories.size <= 10 and is_newest_first(stories)
    invariant every story in stories {
      story.is_as_saved(db, now)
        and is_wanted(db, private, filter, terms, story.opening.id)
        and follows(story.opening.id, after)
    }

    invariant every id: Text {
      if _rest.rows_left().has(id) {
        every story in stories { id < story.opening.id }
      }
    }

    invariant every id: Text {
      if is_wanted(db, private, filter, terms, id) and follows(id, after) {
        _rest.rows_left().has(id) or stories.any(story => story.opening.id == id)
      }
    }

    review = row.value()
    if not filter.admits(recovery_of(review)) { continue }
    if not mentions_all(db, review, private.get(row.key()), terms) { continue }
    prove is_wanted(db, private, filter, terms, row.key())
    if stories.size == page_size {
      return FeedPage { stories, next: page_after(stories[page_size - 1].opening.id) }
    }

    told = Story(db, now, row.key(), review)
    prove told.is_as_saved(db, now) and follows(told.opening.id, after)
    stories.push(told)
  }

  FeedPage { stories, next: none }
}

// Later ids sort after earlier ones.
spec fn is_newest_first(stories: [Story]) -> Bool {
  every j in 0..stories.size {
    every i in 0..j { stories[j].opening.id < stories[i].opening.id }
  }
}

spec fn follows(id: Str, after: Str) -> Bool {
  if after.strip_prefix(after_prefix) is some(last_id) { id < last_id }
}

spec fn is_wanted(
  db: State,
  private: Map<Text, PrivateParts>,
  filter: Filter,
  terms: [Term],
  id: Str,
) -> Bool {
  opaque

  db.reviews.row(id) is some(review)
    and filter.describes(review)
    and (terms.is_empty() or mentions_all(db, review, private.get(id), terms))
}

// What someone reads by following "Older reviews" to the end. This is only here to be proved.
pub fn read_every_page(
  user: User?,
  db: State,
  accounts: Members,
  now: Now,
  filter: Filter,
  search: Text,
) -> List<Story> {
  require search.char_count() <= 100
  spec terms = terms_of(search)
  spec private = parts_to_search(db, accounts, user, terms)
  claim terminates
  claim succeeds and is_newest_first(result) and result.all_distinct(story => story.opening.id)
  claim succeeds and every id: Text {
    result.any(story => story.opening.id == id) == is_wanted(db, private, filter, terms, id)
  }

  // Nobody's review is kept from anyone who asks for them all.
  claim succeeds and every id: Text {
    if filter is :everything and terms.is_empty() and db.reviews.row(id) is not none {
      result.any(story => story.opening.id == id)
    }
  }

  var stories = List<Story>(), after = ""
  loop {
    decreases db.reviews.entries().count(((id, _)) => follows(id, after))
    invariant is_newest_first(stories)
    invariant every story in stories {
      is_wanted(db, private, filter, terms, story.opening.id)
        and not follows(story.opening.id, after)
    }

    invariant every id: Text {
      if is_wanted(db, private, filter, terms, id) {
        follows(id, after) or stories.any(story => story.opening.id == id)
      }
    }

    page = list_for(user, db, accounts, now, filter, search, after)
    stories.extend(page.stories)
    after = page.next else return stories
  }
}
