// The ways in which a promise may change. `State.rules` holds every change to each of these. `was`
// is none for a promise that's being added, and `now` is none for one that's being removed.
//
// None of them may panic, since a rule's proof would then pass over the change that made it.
import ./standing { is_owed }
import ./state { Promise, Review }

// This doesn't ask `is_promise`, or a mistake there would change the rule along with the code.
pub fn is_newly_offered_remedy(was: Review?, now: Review?) -> Bool {
  claim never panics

  was?.answer is none and now?.answer?.remedy is some(:redo | :replacement | :refund | :discount)
}

pub fn keeps_due_day(was: Promise?, now: Promise?) -> Bool {
  claim never panics

  was is none or now?.due == was?.due
}

pub fn has_same_mark(was: Promise?, now: Promise?) -> Bool {
  claim never panics

  now?.marked_at == was?.marked_at and (ends_with_mark(was) or not ends_with_mark(now))
}

pub fn has_same_report(was: Promise?, now: Promise?) -> Bool {
  claim never panics

  now?.report == was?.report and (ends_with_mark(now) or not ends_with_mark(was))
}

// Turning this on takes a mark, and turning it off takes a report, even if no time changes.
fn ends_with_mark(promise: Promise?) -> Bool { promise?.is_marked_since_report == true }

pub fn is_marked_while_owed(was: Promise?, now: Promise?, at: Moment) -> Bool {
  claim never panics

  was is some(earlier) and is_owed(earlier) and now?.marked_at == at
}
