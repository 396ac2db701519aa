// What follows a promise: an owner marks it done, and the customer reports.
import calls { Seen }
import server/backend { Tx, User }
import server/jobs
import ./access
import ./review_mail
import ./standing { is_repeat, is_too_early_for }
import ./state { database, Outcome, Report, State }

// This runs until the server stops. A step can be late, as after a restart, so a mark and a report
// each do its work first. The mail then goes by how the promise stood as its due day passed.
pub fn watch_due_days() {
  jobs.when_due(database, db => db.promises.times(it => it.passes), handle_due_day)
}

fn handle_due_day(edit db: State, edit tx: Tx, id: Str) {
  var promise = db.promises.get(id) else panic("a row that's due is there")
  review_mail.tell_owners_if_due(edit tx, id, edit promise)
  db.promises.put(id, promise)
}

// `at` is none if the promise hasn't been marked.
pub data LatestMark { review_id: Text, at: Moment? }

// This is refused if there's been a mark that the owner hasn't seen. Otherwise, the later of two
// marks at once could answer a "Not received" that came between them.
export mutation mark_done(user: User, edit db: State, edit tx: Tx, seen: Seen<LatestMark>) {
  id = seen.value.review_id
  var promise = access.promise_to(:mark_done, db, user, id)
  seen.check_unchanged(LatestMark { review_id: id, at: promise.marked_at })

  review_mail.tell_owners_if_due(edit tx, id, edit promise)
  promise.marked_at = tx.now
  promise.is_marked_since_report = promise.report is not none
  db.promises.put(id, promise)
  review_mail.tell_customer(edit tx, :marked_done, id, access.public_review(db, id))
}

// With none, this takes the report back.
export mutation report(user: User, edit db: State, edit tx: Tx, id: Text, outcome: Outcome?) {
  var promise = access.promise_to(:report, db, user, id)
  if is_repeat(outcome, promise) { return }
  if is_too_early_for(outcome, promise, tx.now) {
    fail calls.invalid("You can report that once it's marked done, or its due day has passed.")
  }

  review_mail.tell_owners_if_due(edit tx, id, edit promise)
  promise.report = outcome.map(given => Report { outcome: given, given_at: tx.now })
  promise.is_marked_since_report = false
  review_mail.tell_owners_if_not_received(edit tx, id, edit promise)
  db.promises.put(id, promise)
}
