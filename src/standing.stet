// Where a promise stands. That's worked out from the time on each read, so no job has to keep it up
// to date.
import time
import ./due_day { has_passed }
import ./state { Promise }

pub type PromiseStanding = said_done | overdue | promised

pub fn standing_of(promise: Promise, now: Moment) -> PromiseStanding {
  if promise.marked_at is not none { return :said_done }
  if has_passed(promise.due, now) { :overdue } else { :promised }
}

pub fn is_owed(promise: Promise) -> Bool { promise.marked_at is none }

// A promise, as the public reads it.
pub data Progress { standing: PromiseStanding, due: time.Date, marked_at: Moment? }

pub fn Progress.new(promise: Promise, now: Moment) -> Progress {
  Progress { standing: standing_of(promise, now), due: promise.due, marked_at: promise.marked_at }
}
