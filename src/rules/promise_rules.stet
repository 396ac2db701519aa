// When a promise is made, and who may mark it or report on it.
import server/saved_state { Tx }
import ../standing { is_owed }
import ../state { Promise, Review, State }

pub fn check(before: State, after: State, is_owner: Bool, edit tx: Tx) {
  State { reviews, promises, .. } = after

  made_with_answer = tx.keeps_rule(
    "a promise is made just when an answer offers a remedy",
    reviews.all_changes(before.reviews, (id, was, now) => {
      promises.has(id) or not is_newly_offered_remedy(was, now)
    })
      and promises.all_changes(before.promises, (id, was, _) => {
        was is not none or is_newly_offered_remedy(before.reviews.get(id), reviews.get(id))
      }),
  )
  proved require made_with_answer

  due_day_is_final = tx.keeps_rule(
    "a promise is never removed, and its due day never changes",
    promises.all_changes(before.promises, (_, was, now) => keeps_due_day(was, now)),
  )
  proved require due_day_is_final

  only_owner_marks = tx.keeps_rule(
    "only an owner can mark a promise done, and never on their own review",
    promises.all_changes(before.promises, (id, was, now) => {
      has_same_mark(was, now) or (is_owner and reviews.get(id)?.customer_id != tx.user_id)
    }),
  )
  proved require only_owner_marks

  marked_when_owed = tx.keeps_rule(
    "only an owed promise is marked, and a mark is never undone or backdated",
    promises.all_changes(before.promises, (_, was, now) => {
      has_same_mark(was, now) or is_marked_while_owed(was, now, tx.now)
    }),
  )
  proved require marked_when_owed

  only_customer_reports = tx.keeps_rule(
    "only the customer can give, change or take back their report, and not as an owner",
    promises.all_changes(before.promises, (id, was, now) => {
      has_same_report(was, now) or (not is_owner and reviews.get(id)?.customer_id == tx.user_id)
    }),
  )
  proved require only_customer_reports
}

// This doesn't ask `is_promise`, or a mistake there would change the rule along with the code.
fn is_newly_offered_remedy(was: Review?, now: Review?) -> Bool {
  claim never panics

  was?.answer is none and now?.answer?.remedy is some(:redo | :replacement | :refund | :discount)
}

fn keeps_due_day(was: Promise?, now: Promise?) -> Bool {
  claim never panics

  was is none or now?.due == was?.due
}

fn has_same_mark(was: Promise?, now: Promise?) -> Bool {
  claim never panics

  now?.marked_at == was?.marked_at and (ends_with_mark(was) or not ends_with_mark(now))
}

fn has_same_report(was: Promise?, now: Promise?) -> Bool {
  claim never panics

  now?.report == was?.report and (ends_with_mark(now) or not ends_with_mark(was))
}

// Turning this on takes a mark, and turning it off takes a report, even if no time changes.
fn ends_with_mark(promise: Promise?) -> Bool { promise?.is_marked_since_report == true }

fn is_marked_while_owed(was: Promise?, now: Promise?, at: Moment) -> Bool {
  claim never panics

  was is some(earlier) and is_owed(earlier) and now?.marked_at == at
}
