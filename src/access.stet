// Who may see and do what. Queries and mutations get their rows from these functions, and don't
// test the user themselves.
import server/store
import ./state { Review, State }

// Every review is public, and nobody can hide one.
pub fn public_reviews(db: State) -> store.Iter<Text, Review> {
  from db
  claim not result.has_started

  db.reviews.all()
}
