// What follows a promise: an owner marks it done, and the customer reports.
import calls { Seen }
import server/backend { Tx, User }
import server/jobs
import ./access
import ./due_day { has_passed }
import ./review_mail
import ./standing { is_owed, is_repeat, is_too_early_for }
import ./state { database, Outcome, Promise, Report, State }

// This runs until the server stops.
pub fn watch_due_days() {
  jobs.when_due(database, db => db.promises.times(it => it.passes), handle_due_day)
}

fn handle_due_day(edit db: State, edit tx: Tx, id: Str) {
  promise = db.promises.get(id) else panic("a row that's due is there")
  save(edit db, edit tx, id, promise, promise)
}

// Every change to a saved promise goes through here. This mails the owners whatever they're now
// due, and saves the promise with a note of that, so that they aren't mailed again.
fn save(edit db: State, edit tx: Tx, id: Str, was: Promise, changed: Promise) {
  var promise = changed

  // `handle_due_day` can be late, as after a restart, so a mark or a report may get here first. The
  // mail still goes by how the promise stood as its due day passed.
  if not was.is_due_day_handled and has_passed(was.due, tx.now) {
    promise.is_due_day_handled = true
    if is_owed(was) { review_mail.tell_owners(edit tx, :due_day_has_passed, id) }
  }

  is_newly_missing = is_said_missing(changed) and not is_said_missing(was)
  if is_newly_missing and not review_mail.is_too_soon(was.owners_told_at, tx.now) {
    promise.owners_told_at = tx.now
    review_mail.tell_owners(edit tx, :not_received, id)
  }

  db.promises.put(id, promise)
}

// Whether the last word on it is the customer's "Not received".
fn is_said_missing(promise: Promise) -> Bool {
  promise.report?.outcome == :not_received and not promise.is_marked_since_report
}

// `at` is none if the promise hasn't been marked.
pub data LatestMark { review_id: Text, at: Moment? }

// This is refused if there's been a mark that the owner hasn't seen. Otherwise, the later of two
// marks at once could answer a "Not received" that came between them.
export mutation mark_done(user: User, edit db: State, edit tx: Tx, seen: Seen<LatestMark>) {
  claim succeeds
    == (access.promise_to(:mark_done, old db, user, seen.value.review_id) returns was
      and was.marked_at == seen.value.at)
  claim if succeeds {
    db.promises.row(seen.value.review_id) is some(saved)
      and saved.marked_at == old tx.now
      and not is_owed(saved)
  }

  // No review changes, and so no rating, answer, average or number won back does.
  claim db.differs_only_in_promise(old db, seen.value.review_id)

  id = seen.value.review_id
  promise = access.promise_to(:mark_done, db, user, id)
  seen.check_unchanged(LatestMark { review_id: id, at: promise.marked_at })

  marked = Promise {
    ..promise,
    marked_at: tx.now,
    is_marked_since_report: promise.report is not none,
  }

  save(edit db, edit tx, id, promise, marked)
  review_mail.tell_customer(edit tx, :marked_done, id, access.public_review(db, id))
}

// With none, this takes the report back.
export mutation report(user: User, edit db: State, edit tx: Tx, id: Text, outcome: Outcome?) {
  claim succeeds
    == (access.promise_to(:report, old db, user, id) returns was
      and (outcome != :not_received
        or was.marked_at is not none
        or has_passed(was.due, old tx.now)
        or says_nothing_new(outcome, was)))

  claim if succeeds {
    (old db.promises).row(id) is some(was)
      and db.promises.row(id) is some(saved)
      and if says_nothing_new(outcome, was) {
        saved == was
      } else {
        saved.report?.outcome == outcome
          and (outcome is none or saved.report?.given_at == old tx.now)
      }
  }

  // A customer who says that they haven't received it is never left off the owners' list.
  claim if succeeds and outcome == :not_received {
    db.promises.row(id) is some(saved) and is_owed(saved)
  }

  claim db.differs_only_in_promise(old db, id)

  promise = access.promise_to(:report, db, user, id)
  if is_repeat(outcome, promise) { return }
  if is_too_early_for(outcome, promise, tx.now) {
    fail calls.invalid("You can report that once it's marked done, or its due day has passed.")
  }

  new_report = outcome.map(given => Report { outcome: given, given_at: tx.now })
  reported = Promise { ..promise, report: new_report, is_marked_since_report: false }
  save(edit db, edit tx, id, promise, reported)
}

spec fn says_nothing_new(outcome: Outcome?, was: Promise) -> Bool {
  outcome == was.report?.outcome and not (outcome == :not_received and was.is_marked_since_report)
}
