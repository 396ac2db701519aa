// What the server saves, and the rules that it follows. Rows are held in memory, and each change is
// synced to a log on disk before the reply is sent.
import time
import server/members
import server/private_rows { Private }
import server/saved_state
import server/store
import ../share/remedies
import ../share/visible { is_visible }
import ./due_day
import ./roles { Role }
import ./rules/answer_rules
import ./rules/name_rules
import ./rules/promise_rules
import ./rules/rating_rules
import ./rules/text_rules

// A form shows the message that follows each `where`.
pub type UserName = Text
  where not it.is_blank() and it.char_count() <= 100, "Enter a name of up to 100 characters."

pub type BusinessName = Text
  where not it.is_blank() and it.char_count() <= 60, "Enter a name of up to 60 characters."

pub type About = Text where it.char_count() <= 300, "Keep it to 300 characters."
pub data Business { name: BusinessName = "Our business", about: About = "" }

pub type Stars = Int where 1 <= it <= 5, "Choose from 1 to 5 stars."
pub type Words = Text where it.char_count() <= 1_000, "Keep it to 1,000 characters."
pub type SomeWords = Words where not it.is_blank(), "Write a few words."

pub type Subject = Text
  where not it.is_blank() and it.char_count() <= 80,
    "Say what you came for, in up to 80 characters."

// Saved text may be invisible, so the types above allow that, and so does an Edit of one. These are
// for forms that don't start from saved text. The others' mutations call `check_visible`. A `where`
// has to spell its message out, so these repeat theirs, and visible.tests checks that they agree.
pub type NewName = UserName where is_visible(it), "Enter a name of up to 100 characters."
pub type NewWords = Words where is_visible(it), "Write a few words."

pub data Visit { subject: Subject, day: time.Date }
pub data Rating { stars: Stars, words: Words, given_at: Moment, edited_at: Moment? = none }

pub type Remedy = remedies.Remedy
pub data Answer { owner_id: Text, remedy: Remedy, words: Words, given_at: Moment }

pub data Review {
  customer_id: Text,
  visit: Visit,
  first: Rating,
  answer: Answer? = none,
  second: Rating? = none,
} where second is none or answer is not none

pub data ReviewIndexes { customer: store.Index<Text>, visit: store.Index<(Text, time.Date)> }

pub ReviewIndexes is store.Indexes<Text, Review> {
  fn add_keys(edit self, _id: Text, review: Review) {
    @customer.add(review.customer_id)
    @visit.add_unique((review.customer_id, review.visit.day))
  }
}

pub type Outcome = received | no_thanks | not_received
pub data Report { outcome: Outcome, given_at: Moment }

pub data Promise {
  due: time.Date,
  marked_at: Moment? = none,
  report: Report? = none,

  // Their times can't say which came last, since those may tie, and a clock may be set back.
  is_marked_since_report: Bool = false,

  // This is set once its due day has passed, and the owners have been mailed if it was owed then.
  is_due_day_handled: Bool = false,

  // When the owners were last mailed that it wasn't received.
  owners_told_at: Moment? = none,
} where report is not none or not is_marked_since_report

pub data PromiseIndexes { passes: store.Due }

pub PromiseIndexes is store.Indexes<Text, Promise> {
  fn add_keys(edit self, _id: Text, promise: Promise) {
    if not promise.is_due_day_handled { @passes.add(due_day.passes_at(promise.due)) }
  }
}

pub type ContactDetails = Text where it.char_count() <= 200, "Keep it to 200 characters."
pub data Contact { details: ContactDetails }

// `sender_id` is none if it was sent by a release that didn't save that.
pub data OpenInvitation { sender_id: Text?, expires_at: Moment }

pub data InvitationIndexes { expires: store.Due }

pub InvitationIndexes is store.Indexes<Text, OpenInvitation> {
  fn add_keys(edit self, _id: Text, invitation: OpenInvitation) {
    @expires.add(invitation.expires_at)
  }
}

pub type State {
  pub business: Business = Business {},

  // By user id. Show these to others, and not email addresses.
  pub names: store.Table<Text, UserName> = store.Table(),

  // By id, which puts them in the order that they were written.
  pub reviews: store.Table<Text, Review, store.InMemory, ReviewIndexes> = store.Table(),

  // By review id. An answer from before there were promises has none, whatever it offered.
  pub promises: store.Table<Text, Promise, store.InMemory, PromiseIndexes> = store.Table(),

  // By review id. Even whether a review has one is private, so other files go through the methods
  // below, and main.stet claims who may read.
  contacts: store.Table<Text, Private<Contact>> = store.Table(),

  // When the owners were last mailed about each customer, by the customer's id.
  pub owners_told_at: store.Table<Text, Moment> = store.Table(),

  // The invitations that haven't been accepted, by the invitee's id.
  pub invitations: store.Table<Text, OpenInvitation, store.InMemory, InvitationIndexes> =
    store.Table(),
}

pub State is store.Tables

pub fn State.contact(self, review_id: Str) -> Private<Contact>? { @contacts.get(review_id) }

// With none, this erases it.
pub fn State.set_contact(edit self, review_id: Str, contact: Private<Contact>?) {
  if contact is some(given) { @contacts.put(review_id, given) } else { @contacts.remove(review_id) }
}

pub spec fn State.differs_only_in_contact(self, was: State, review_id: Str) -> Bool {
  identical(self, State { ..was, contacts: @contacts })
    and @contacts.differs_only_at(was.contacts, review_id)
}

pub spec fn State.differs_only_in_promise(self, was: State, review_id: Str) -> Bool {
  identical(self, State { ..was, promises: @promises })
    and @promises.differs_only_at(was.promises, review_id)
}

// Whether the only change since `was` is that someone has been given this name.
pub spec fn State.differs_only_in_names(self, was: State, name: Str) -> Bool {
  identical(self, State { ..was, names: @names }) and every id: Text {
    @names.row(id) == was.names.row(id) or @names.row(id) == name
  }
}

// The same, except that they may have been given this invitation too.
pub spec fn State.differs_only_by_inviting(
  self,
  was: State,
  name: Str,
  invitation: OpenInvitation,
) -> Bool {
  @differs_only_in_names(State { ..was, invitations: @invitations }, name) and every id: Text {
    @invitations.row(id) == was.invitations.row(id) or @invitations.row(id) == invitation
  }
}

pub const database = saved_state.Database<State>.new()

// Users sign in with an email address that they've shown is theirs. Their session is in a cookie.
pub const store_options: saved_state.Options = saved_state.Options {
  members: members.Options {
    token_transport: :cookie,
    names: :confirmed_emails,
    // So that an owner who leaves the business can be removed by another.
    top_role: Role.owner.rank(),
  },
}

pub State is saved_state.Stored {
  keeps_members = true
  keeps_jobs = true
  staff_role = Role.owner.rank()  // The lowest rank for an export that takes `Staff`.

  // This runs after every change, and if a rule is broken, nothing is saved. Most subjects have
  // their rules in a file in rules/. There and here:
  // - Each `proved require` has `stet prove` show that no mutation, job or sign-up can break the
  //   rule above it.
  // - `was` is none for a row that's being added, and `now` is none for one that's being removed.
  // - No helper may panic, since a rule's proof would then pass over the change that made it.
  fn rules(before: State, after: State, edit tx: saved_state.Tx) {
    // A new table won't compile until it's listed here, so that it isn't left without rules.
    State {
      business: _,
      names: _,
      reviews: _,
      promises: _,
      contacts,
      owners_told_at: _,
      invitations: _,
    } = after

    is_owner = tx.role >= Role.owner.rank()

    name_rules.check(before, after, is_owner, edit tx)

    // This rule and the invariant below are those on contact details, which no other file can
    // reach. Stet passes the other files' `proved require` lines on to each mutation only because
    // this function has one too.
    only_own_contact = contacts.all_changes(before.contacts, (id, _, contact) => {
      before.reviews.get(id)?.customer_id == tx.user_id
        and (contact is none or contact?.owner == tx.user_id)
    })

    kept_contacts =
      tx.keeps_rule("only the customer can change their contact details", only_own_contact)
    proved require kept_contacts

    rating_rules.check(before, after, is_owner, edit tx)
    answer_rules.check(before, after, is_owner, edit tx)
    promise_rules.check(before, after, is_owner, edit tx)
    text_rules.check(before, after, edit tx)
  }

  fn invariants(before: State, after: State, edit checks: saved_state.Checks) {
    State { reviews, contacts, .. } = after
    none_left_behind =
      reviews.all_changes(before.reviews, (id, _, _) => reviews.has(id) or not contacts.has(id))
    kept_together = checks.keeps_rule("contact details go when their review does", none_left_behind)
    proved require kept_together
  }
}
