// The mail that tells someone that it's their turn. Each job is saved in the change that causes it,
// so a crash can't lose one, and is for one person, so a bad address holds up nobody else's.
// promises.stet says when the owners hear of a promise.
import json { Json }
import time
import server/backend { Tx }
import server/jobs
import server/mail
import server/members
import ./letters
import ./mail_settings
import ./recovery { recovery_of }
import ./roles
import ./saved_rank { owner_rank }
import ./state { database, Review, State }

pub type News =
  | customer_is_unhappy
  | owner_has_answered
  | marked_done
  | due_day_has_passed
  | not_received

data Notice { news: News, review_id: Text, member_id: Text }
Notice is Json { is_saved = true }

data Notices {}

Notices is jobs.Queue {
  name = "review_notices"
  Value = Notice
}

fn tell(edit tx: Tx, member_id: Str, news: News, review_id: Str) {
  Notices {}.add(edit tx, member_id, Notice { news, review_id, member_id })
}

pub fn tell_customer(edit tx: Tx, news: News, id: Str, review: Review) {
  claim never uses members.Members.get  // Only `send` sees an address, and it replies to nobody.

  tell(edit tx, review.customer_id, news, id)
}

// A customer causes at most one of these a day, so that they can't flood the owners by changing a
// review again and again.
pub fn tell_owners_if_unhappy(edit db: State, edit tx: Tx, id: Str, review: Review) {
  claim never uses members.Members.get

  if recovery_of(review) is none { return }
  if is_too_soon(db.owners_told_at.get(review.customer_id), tx.now) { return }
  db.owners_told_at.put(review.customer_id, tx.now)

  tell_owners(edit tx, :customer_is_unhappy, id)
}

// Whether it's under a day since the owners were `last` mailed about the same thing.
pub fn is_too_soon(last: Moment?, now: Moment) -> Bool { last is some(told) and now < told + 24h }

pub fn tell_owners(edit tx: Tx, news: News, id: Str) {
  claim never uses members.Members.get

  for owner_id in owner_ids(tx.members) { tell(edit tx, owner_id, news, id) }
}

// This reads the accounts during a customer's call, and lets no address out.
pub fn owner_ids(accounts: members.Members) -> List<Text> {
  claim result == accounts.list().items.filter(it => it.role >= owner_rank).map(it => it.id)

  owners = accounts.list().items.filter(member => roles.with_rank(member.role) is :owner)
  owners.map(owner => copy owner.id)
}

// This runs until the server stops.
pub fn send_notices() { Notices {}.run_calls(database, :one_peer, send) }

fn send(job: jobs.Job<Notice>) {
  Notice { news, review_id, member_id } = job.value
  member = database.members().get(member_id) else return
  if member.disabled or member.invited or not database.state().reviews.has(review_id) { return }
  address = letters.address_of(member)

  due = database.state().promises.get(review_id)?.due
  mailer = mail_settings.mailer()
  link: Href = "{mail_settings.site_url()}/reviews/{review_id}"
  text: Text = "{news.advice(due)}\n\n{link}\n\n{database.state().business.name}\n"
  message = letters.compose(mailer, address, news.subject(), text)
  jobs.require_sent(mail.try_send_smtp(mailer.relay, job.idempotency_key, message))
}

table News.subject(self) -> Str {
  :customer_is_unhappy => "A customer is unhappy"
  :owner_has_answered  => "The owner has answered your review"
  :marked_done         => "The owner says that your remedy is done"
  :due_day_has_passed  => "A promise is past its due day"
  :not_received        => "A promised remedy hasn't been received"
}

table News.advice(self, due: time.Date?) -> Text {
  :customer_is_unhappy | _         => "You have one chance to put it right."
  :owner_has_answered  | none      => "Read the answer, and give a second rating whenever you're ready."
  :owner_has_answered  | some(day) => "Read the answer, which promises a remedy by {in_words(day)}."
  :marked_done         | _         => "Please report whether you received it, and consider your second rating."
  :due_day_has_passed  | _         => "This promise was still owed as its due day passed."
  :not_received        | _         => "The customer reports that they haven't received what you promised."
}

fn in_words(day: time.Date) -> Text { "{day.day} {time.month_names[day.month - 1]} {day.year}" }
