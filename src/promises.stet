// What follows a promise: an owner marks it done.
import calls { Seen }
import server/backend { Tx, User }
import ./access
import ./review_mail
import ./state { Promise, State }

// `at` is none if the promise hasn't been marked.
pub data LatestMark { review_id: Text, at: Moment? }

// This is refused if there's been a mark that the owner hasn't seen. Otherwise, the later of two
// marks at once could answer a "Not received" that came between them.
export mutation mark_done(user: User, edit db: State, edit tx: Tx, seen: Seen<LatestMark>) {
  id = seen.value.review_id
  promise = access.promise_to(:mark_done, db, user, id)
  seen.check_unchanged(LatestMark { review_id: id, at: promise.marked_at })

  db.promises.put(id, Promise { ..promise, marked_at: tx.now })
  review_mail.tell_customer(edit tx, :marked_done, id, access.public_review(db, id))
}
