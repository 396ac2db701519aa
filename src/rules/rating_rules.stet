// Who may give or change a rating, and when it's fixed.
import server/saved_state { Tx }
import ../account
import ../state { Review, State }

pub fn check(before: State, after: State, is_owner: Bool, edit tx: Tx) {
  State { reviews, .. } = after

  only_customer_rates = tx.keeps_rule(
    "only the customer can give, change or withdraw their rating",
    reviews.all_changes(before.reviews, (_, was, now) => is_customers_doing(tx.user_id, was, now)),
  )
  proved require only_customer_rates

  owner_never_rates = tx.keeps_rule(
    "an owner gives no ratings",
    reviews.all_changes(before.reviews, (_, was, now) => not is_owner or gives_no_rating(was, now)),
  )
  proved require owner_never_rates

  // `tx.role` is from when the call arrived, so this reads it afresh. No call can make a customer
  // an owner in between, and this keeps their review out if one is ever added that can.
  is_owner_now = account.is_owner_now(tx.members, tx.user_id)
  written_by_customer = tx.keeps_rule(
    "a new review's writer is still a customer when it's saved",
    reviews.all_changes(
      before.reviews,
      (_, was, now) => was is not none or now is none or not is_owner_now,
    ),
  )
  proved require written_by_customer

  first_is_fixed = tx.keeps_rule(
    "the first rating is fixed once the owner has answered",
    reviews.all_changes(before.reviews, (_, was, now) => keeps_answered_first_word(was, now)),
  )
  proved require first_is_fixed

  second_stays = tx.keeps_rule(
    "a second rating isn't taken away",
    reviews.all_changes(before.reviews, (_, was, now) => keeps_second_rating(was, now)),
  )
  proved require second_stays
}

// All of a review but its answer is the customer's, so nobody else may add, change or remove it.
fn is_customers_doing(user_id: Str, was: Review?, now: Review?) -> Bool {
  claim never panics

  if is_same_but_for_answer(was, now) { return true }
  (was is none or was?.customer_id == user_id) and (now is none or now?.customer_id == user_id)
}

// Removing a review gives no rating.
fn gives_no_rating(was: Review?, now: Review?) -> Bool {
  claim never panics

  now is none or is_same_but_for_answer(was, now)
}

fn is_same_but_for_answer(was: Review?, now: Review?) -> Bool {
  earlier = was else return false
  later = now else return false
  Review { customer_id, visit, first, answer: _, second } = earlier  // A new field has to go here.
  later.customer_id == customer_id
    and later.visit == visit
    and later.first == first
    and later.second == second
}

fn keeps_answered_first_word(was: Review?, now: Review?) -> Bool {
  claim never panics

  earlier = was else return true
  if earlier.answer is none { return true }
  later = now else return false
  later.first == earlier.first
    and later.visit == earlier.visit
    and later.customer_id == earlier.customer_id
}

fn keeps_second_rating(was: Review?, now: Review?) -> Bool {
  claim never panics

  was?.second is none or now?.second is not none
}
