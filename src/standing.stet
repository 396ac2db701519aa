// Where a promise stands. That's worked out from the time on each read, so no job has to keep it up
// to date.
import time
import ./due_day { has_passed }
import ./state { Outcome, Promise, Report }

pub type PromiseStanding = kept | declined | not_received | said_done | overdue | promised

pub fn standing_of(promise: Promise, now: Moment) -> PromiseStanding {
  spec is_untouched = promise.report is none and promise.marked_at is none
  claim match result {
    :kept => promise.report?.outcome == :received
    :declined => promise.report?.outcome == :no_thanks
    :not_received => promise.report?.outcome == :not_received
    :said_done => promise.report is none and promise.marked_at is not none
    :overdue => is_untouched and has_passed(promise.due, now)
    :promised => is_untouched and not has_passed(promise.due, now)
  }

  first_that_fits(
    promise.report?.outcome,
    promise.marked_at is not none,
    has_passed(promise.due, now),
  )
}

table first_that_fits(outcome: Outcome?, is_marked: Bool, is_past_due: Bool) -> PromiseStanding {
  some(:received)     | _     | _     => :kept
  some(:no_thanks)    | _     | _     => :declined
  some(:not_received) | _     | _     => :not_received
  none                | true  | _     => :said_done
  none                | false | true  => :overdue
  none                | false | false => :promised
}

pub fn is_owed(promise: Promise) -> Bool {
  report = promise.report else return promise.marked_at is none
  report.outcome is :not_received and not promise.is_marked_since_report
}

// `is_owed` needs no time, and this shows that it still agrees with the standing.
pub proof fn is_owed_by_its_standing(promise: Promise, now: Moment) {
  claim is_owed(promise) == match standing_of(promise, now) {
    :promised | :overdue => true
    :not_received => not promise.is_marked_since_report
    :kept | :declined | :said_done => false
  }
}

// Whether an owner has marked it, and the customer has yet to say what came of that.
pub fn awaits_report(promise: Promise) -> Bool {
  report = promise.report else return promise.marked_at is not none
  report.outcome is :not_received and promise.is_marked_since_report
}

pub fn is_too_early_for(outcome: Outcome?, promise: Promise, now: Moment) -> Bool {
  outcome == :not_received and promise.marked_at is none and not has_passed(promise.due, now)
}

// With none, this is whether there's no report to take back.
pub fn is_repeat(outcome: Outcome?, promise: Promise) -> Bool {
  outcome == promise.report?.outcome and (outcome is none or not awaits_report(promise))
}

// A promise, as the public reads it.
pub data Progress { standing: PromiseStanding, due: time.Date, marked_at: Moment?, report: Report? }

pub fn Progress.new(promise: Promise, now: Moment) -> Progress {
  claim result.standing == standing_of(promise, now) and result.due == promise.due
  claim result.marked_at == promise.marked_at and result.report == promise.report

  Progress {
    standing: standing_of(promise, now),
    due: promise.due,
    marked_at: promise.marked_at,
    report: promise.report,
  }
}
