// Who may see and do what. Queries and mutations get their rows from these functions, and don't
// test the user themselves.
import server/backend { User }
import server/store
import ./roles
import ./state { Review, State }

pub fn is_owner(user: User) -> Bool { roles.with_rank(user.role) is :owner }

// Every review is public, and nobody can hide one.
pub fn public_reviews(db: State) -> store.Iter<Text, Review> {
  from db
  claim not result.has_started

  db.reviews.all()
}
