// Who may answer a review, and that they get one chance.
import server/saved_state { Tx }
import ../state { Review, State }

pub fn check(before: State, after: State, is_owner: Bool, edit tx: Tx) {
  State { reviews, .. } = after

  only_owner_answers = tx.keeps_rule(
    "only an owner can answer, and never their own review",
    reviews.all_changes(before.reviews, (_, was, now) => {
      is_answered_by_owner(tx.user_id, is_owner, was, now)
    }),
  )
  proved require only_owner_answers

  one_chance = tx.keeps_rule(
    "an answer is never changed, replaced or removed",
    reviews.all_changes(before.reviews, (_, was, now) => keeps_answer(was, now)),
  )
  proved require one_chance
}

fn is_answered_by_owner(user_id: Str, is_owner: Bool, was: Review?, now: Review?) -> Bool {
  claim never panics

  later = now else return true
  answer = later.answer else return true
  was?.answer is not none
    or (is_owner and answer.owner_id == user_id and later.customer_id != user_id)
}

fn keeps_answer(was: Review?, now: Review?) -> Bool {
  claim never panics

  was?.answer is none or now?.answer == was?.answer
}
