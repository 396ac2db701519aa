// New text has something to see in it. Text that's already saved isn't tested, so it blocks
// nothing.
import server/saved_state { Tx }
import ../../share/visible { is_visible }
import ../state { Review, State }

pub fn check(before: State, after: State, edit tx: Tx) {
  State { business, names, reviews, .. } = after

  names_can_be_seen = tx.keeps_rule(
    "a new name has something to see in it",
    (business.name == before.business.name or is_visible(business.name))
      and names.all_new_values(before.names, name => name, name => is_visible(name)),
  )
  proved require names_can_be_seen

  words_can_be_seen = tx.keeps_rule(
    "the new words of a review or an answer have something to see in them",
    reviews.all_changes(before.reviews, (_, was, now) => adds_no_invisible_text(was, now)),
  )
  proved require words_can_be_seen
}

// A second rating needs no words.
fn adds_no_invisible_text(was: Review?, now: Review?) -> Bool {
  claim never panics

  Review { visit, first, answer, .. } = now else return true
  (was?.visit.subject == visit.subject or is_visible(visit.subject))
    and (was?.first.words == first.words or is_visible(first.words))
    and (answer is not some(given) or was?.answer == given or is_visible(given.words))
}
