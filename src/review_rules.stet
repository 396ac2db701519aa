// The ways in which a review may change. `State.rules` holds every change to each of these. `was`
// is none for a review that's being added, and `now` is none for one that's being removed.
//
// None of them may panic, since a rule's proof would then pass over the change that made it.
import ../share/visible { is_visible }
import ./state { Review }

// All of a review but its answer is the customer's, so nobody else may add, change or remove it.
pub fn is_customers_doing(user_id: Str, was: Review?, now: Review?) -> Bool {
  claim never panics

  if is_same_but_for_answer(was, now) { return true }
  (was is none or was?.customer_id == user_id) and (now is none or now?.customer_id == user_id)
}

// Removing a review gives no rating.
pub fn gives_no_rating(was: Review?, now: Review?) -> Bool {
  claim never panics

  now is none or is_same_but_for_answer(was, now)
}

fn is_same_but_for_answer(was: Review?, now: Review?) -> Bool {
  earlier = was else return false
  later = now else return false
  Review { customer_id, visit, first, answer: _, second } = earlier  // A new field has to go here.
  later.customer_id == customer_id
    and later.visit == visit
    and later.first == first
    and later.second == second
}

pub fn keeps_answered_first_word(was: Review?, now: Review?) -> Bool {
  claim never panics

  earlier = was else return true
  if earlier.answer is none { return true }
  later = now else return false
  later.first == earlier.first
    and later.visit == earlier.visit
    and later.customer_id == earlier.customer_id
}

pub fn keeps_second_rating(was: Review?, now: Review?) -> Bool {
  claim never panics

  was?.second is none or now?.second is not none
}

pub fn is_answered_by_owner(user_id: Str, is_owner: Bool, was: Review?, now: Review?) -> Bool {
  claim never panics

  later = now else return true
  answer = later.answer else return true
  was?.answer is not none
    or (is_owner and answer.owner_id == user_id and later.customer_id != user_id)
}

pub fn keeps_answer(was: Review?, now: Review?) -> Bool {
  claim never panics

  was?.answer is none or now?.answer == was?.answer
}

// A second rating needs no words.
pub fn adds_no_invisible_text(was: Review?, now: Review?) -> Bool {
  claim never panics

  Review { visit, first, answer, .. } = now else return true
  (was?.visit.subject == visit.subject or is_visible(visit.subject))
    and (was?.first.words == first.words or is_visible(first.words))
    and (answer is not some(given) or was?.answer == given or is_visible(given.words))
}
