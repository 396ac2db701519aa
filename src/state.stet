// What the server saves, and the rules that it follows. Rows are held in memory, and each change is
// synced to a log on disk before the reply is sent.
import time
import server/members
import server/private_rows { Private }
import server/saved_state
import server/store
import ../share/remedies
import ../share/visible { is_visible }
import ./account
import ./due_day
import ./promise_rules
import ./review_rules
import ./roles { Role }

// A form shows the message that follows each `where`.
pub type UserName = Text
  where not it.is_blank() and it.char_count() <= 100, "Enter a name of up to 100 characters."

pub type BusinessName = Text
  where not it.is_blank() and it.char_count() <= 60, "Enter a name of up to 60 characters."

pub type About = Text where it.char_count() <= 300, "Keep it to 300 characters."
pub data Business { name: BusinessName = "Our business", about: About = "" }

pub type Stars = Int where 1 <= it <= 5, "Choose from 1 to 5 stars."
pub type Words = Text where it.char_count() <= 1_000, "Keep it to 1,000 characters."
pub type SomeWords = Words where not it.is_blank(), "Write a few words."

pub type Subject = Text
  where not it.is_blank() and it.char_count() <= 80,
    "Say what you came for, in up to 80 characters."

// Saved text may be invisible, so the types above allow that, and so does an Edit of one. These are
// for forms that don't start from saved text. The others' mutations call `check_visible`.
pub type NewName = UserName where is_visible(it), "Enter a name of up to 100 characters."
pub type NewWords = Words where is_visible(it), "Write a few words."

pub data Visit { subject: Subject, day: time.Date }
pub data Rating { stars: Stars, words: Words, given_at: Moment, edited_at: Moment? = none }

pub type Remedy = remedies.Remedy
pub data Answer { owner_id: Text, remedy: Remedy, words: Words, given_at: Moment }

pub data Review {
  customer_id: Text,
  visit: Visit,
  first: Rating,
  answer: Answer? = none,
  second: Rating? = none,
} where second is none or answer is not none

pub data ReviewIndexes { customer: store.Index<Text>, visit: store.Index<(Text, time.Date)> }

pub ReviewIndexes is store.Indexes<Text, Review> {
  fn add_keys(edit self, _id: Text, review: Review) {
    @customer.add(review.customer_id)
    @visit.add_unique((review.customer_id, review.visit.day))
  }
}

pub type Outcome = received | no_thanks | not_received
pub data Report { outcome: Outcome, given_at: Moment }

pub data Promise {
  due: time.Date,
  marked_at: Moment? = none,
  report: Report? = none,

  // Their times can't say which came last, since those may tie, and a clock may be set back.
  is_marked_since_report: Bool = false,

  // This is set once its due day has passed, and the owners have been mailed if it was owed then.
  is_due_day_handled: Bool = false,

  // When the owners were last mailed that it wasn't received.
  owners_told_at: Moment? = none,
} where report is not none or not is_marked_since_report

pub data PromiseIndexes { passes: store.Due }

pub PromiseIndexes is store.Indexes<Text, Promise> {
  fn add_keys(edit self, _id: Text, promise: Promise) {
    if not promise.is_due_day_handled { @passes.add(due_day.passes_at(promise.due)) }
  }
}

pub type ContactDetails = Text where it.char_count() <= 200, "Keep it to 200 characters."
pub data Contact { details: ContactDetails }

// `sender_id` is none if it was sent by a release that didn't save that.
pub data OpenInvitation { sender_id: Text?, expires_at: Moment }

pub data InvitationIndexes { expires: store.Due }

pub InvitationIndexes is store.Indexes<Text, OpenInvitation> {
  fn add_keys(edit self, _id: Text, invitation: OpenInvitation) {
    @expires.add(invitation.expires_at)
  }
}

pub type State {
  pub business: Business = Business {},

  // By user id. Show these to others, and not email addresses.
  pub names: store.Table<Text, UserName> = store.Table(),

  // By id, which puts them in the order that they were written.
  pub reviews: store.Table<Text, Review, store.InMemory, ReviewIndexes> = store.Table(),

  // By review id. An answer from before there were promises has none, whatever it offered.
  pub promises: store.Table<Text, Promise, store.InMemory, PromiseIndexes> = store.Table(),

  // By review id. Even whether a review has one is private, so other files go through the methods
  // below, and main.stet claims who may read.
  contacts: store.Table<Text, Private<Contact>> = store.Table(),

  // When the owners were last mailed about each customer, by the customer's id.
  pub owners_told_at: store.Table<Text, Moment> = store.Table(),

  // The invitations that haven't been accepted, by the invitee's id.
  pub invitations: store.Table<Text, OpenInvitation, store.InMemory, InvitationIndexes> =
    store.Table(),
}

pub State is store.Tables

pub fn State.contact(self, review_id: Str) -> Private<Contact>? { @contacts.get(review_id) }

// With none, this erases it.
pub fn State.set_contact(edit self, review_id: Str, contact: Private<Contact>?) {
  if contact is some(given) { @contacts.put(review_id, given) } else { @contacts.remove(review_id) }
}

pub spec fn State.differs_only_in_contact(self, was: State, review_id: Str) -> Bool {
  identical(self, State { ..was, contacts: @contacts })
    and @contacts.differs_only_at(was.contacts, review_id)
}

pub spec fn State.differs_only_in_promise(self, was: State, review_id: Str) -> Bool {
  identical(self, State { ..was, promises: @promises })
    and @promises.differs_only_at(was.promises, review_id)
}

// Whether the only change since `was` is that someone has been given this name.
pub spec fn State.differs_only_in_names(self, was: State, name: Str) -> Bool {
  identical(self, State { ..was, names: @names }) and every id: Text {
    @names.row(id) == was.names.row(id) or @names.row(id) == name
  }
}

// The same, except that they may have been given this invitation too.
pub spec fn State.differs_only_by_inviting(
  self,
  was: State,
  name: Str,
  invitation: OpenInvitation,
) -> Bool {
  @differs_only_in_names(State { ..was, invitations: @invitations }, name) and every id: Text {
    @invitations.row(id) == was.invitations.row(id) or @invitations.row(id) == invitation
  }
}

pub const database = saved_state.Database<State>.new()

// Users sign in with an email address that they've shown is theirs. Their session is in a cookie.
pub const store_options: saved_state.Options = saved_state.Options {
  members: members.Options {
    token_transport: :cookie,
    names: :confirmed_emails,
    // So that an owner who leaves the business can be removed by another.
    top_role: Role.owner.rank(),
  },
}

pub State is saved_state.Stored {
  keeps_members = true
  keeps_jobs = true
  staff_role = Role.owner.rank()  // The lowest rank for an export that takes `Staff`.

  // This runs after every change, and if a rule is broken, nothing is saved. Each `proved require`
  // has `stet prove` show that no mutation, job or sign-up can break the rule above it.
  fn rules(before: State, after: State, edit tx: saved_state.Tx) {
    State { business, names, reviews, promises, contacts, owners_told_at: _, invitations: _ } =
      after
    is_owner = tx.role >= Role.owner.rank()

    only_owner_describes = tx.keeps_rule(
      "only an owner can describe the business",
      business == before.business or is_owner,
    )
    proved require only_owner_describes

    only_own_name = names.all_changes(before.names, (member_id, _, _) => member_id == tx.user_id)
    kept_names =
      tx.keeps_rule("only an owner can set someone else's name", only_own_name or is_owner)
    proved require kept_names

    // Inviting keeps this only because Stet refuses anyone who has joined, which a proof can't see.
    tx.guard_rule(
      "only the customer can change the name on their reviews",
      names.all_changes(before.names, (member_id, _, _) => {
        member_id == tx.user_id or reviews.count_by(it => it.customer, member_id) == 0
      }),
    )

    only_own_contact = contacts.all_changes(before.contacts, (id, _, contact) => {
      before.reviews.get(id)?.customer_id == tx.user_id
        and (contact is none or contact?.owner == tx.user_id)
    })

    kept_contacts =
      tx.keeps_rule("only the customer can change their contact details", only_own_contact)
    proved require kept_contacts

    only_customer_rates = tx.keeps_rule(
      "only the customer can give, change or withdraw their rating",
      reviews.all_changes(before.reviews, (_, was, now) => {
        review_rules.is_customers_doing(tx.user_id, was, now)
      }),
    )
    proved require only_customer_rates

    owner_never_rates = tx.keeps_rule(
      "an owner gives no ratings",
      reviews.all_changes(before.reviews, (_, was, now) => {
        not is_owner or review_rules.gives_no_rating(was, now)
      }),
    )
    proved require owner_never_rates

    // `tx.role` is from when the call arrived, so this reads it afresh.
    is_owner_now = account.is_owner_now(tx.members, tx.user_id)
    written_by_customer = tx.keeps_rule(
      "a new review's writer is still a customer when it's saved",
      reviews.all_changes(
        before.reviews,
        (_, was, now) => was is not none or now is none or not is_owner_now,
      ),
    )
    proved require written_by_customer

    first_is_fixed = tx.keeps_rule(
      "the first rating is fixed once the owner has answered",
      reviews.all_changes(before.reviews, (_, was, now) => {
        review_rules.keeps_answered_first_word(was, now)
      }),
    )
    proved require first_is_fixed

    second_stays = tx.keeps_rule(
      "a second rating isn't taken away",
      reviews.all_changes(before.reviews, (_, was, now) => {
        review_rules.keeps_second_rating(was, now)
      }),
    )
    proved require second_stays

    only_owner_answers = tx.keeps_rule(
      "only an owner can answer, and never their own review",
      reviews.all_changes(before.reviews, (_, was, now) => {
        review_rules.is_answered_by_owner(tx.user_id, is_owner, was, now)
      }),
    )
    proved require only_owner_answers

    one_chance = tx.keeps_rule(
      "an answer is never changed, replaced or removed",
      reviews.all_changes(before.reviews, (_, was, now) => review_rules.keeps_answer(was, now)),
    )
    proved require one_chance

    made_with_answer = tx.keeps_rule(
      "a promise is made just when an answer offers a remedy",
      reviews.all_changes(before.reviews, (id, was, now) => {
        promises.has(id) or not promise_rules.is_newly_offered_remedy(was, now)
      })
        and promises.all_changes(before.promises, (id, was, _) => {
          was is not none
            or promise_rules.is_newly_offered_remedy(before.reviews.get(id), reviews.get(id))
        }),
    )
    proved require made_with_answer

    due_day_is_final = tx.keeps_rule(
      "a promise is never removed, and its due day never changes",
      promises.all_changes(before.promises, (_, was, now) => promise_rules.keeps_due_day(was, now)),
    )
    proved require due_day_is_final

    only_owner_marks = tx.keeps_rule(
      "only an owner can mark a promise done, and never on their own review",
      promises.all_changes(before.promises, (id, was, now) => {
        promise_rules.has_same_mark(was, now)
          or (is_owner and reviews.get(id)?.customer_id != tx.user_id)
      }),
    )
    proved require only_owner_marks

    marked_when_owed = tx.keeps_rule(
      "only an owed promise is marked, and a mark is never undone or backdated",
      promises.all_changes(before.promises, (_, was, now) => {
        promise_rules.has_same_mark(was, now)
          or promise_rules.is_marked_while_owed(was, now, tx.now)
      }),
    )
    proved require marked_when_owed

    only_customer_reports = tx.keeps_rule(
      "only the customer can give, change or take back their report, and not as an owner",
      promises.all_changes(before.promises, (id, was, now) => {
        promise_rules.has_same_report(was, now)
          or (not is_owner and reviews.get(id)?.customer_id == tx.user_id)
      }),
    )
    proved require only_customer_reports

    // Text that's already saved isn't tested, so it blocks nothing.
    names_can_be_seen = tx.keeps_rule(
      "a new name has something to see in it",
      (business.name == before.business.name or is_visible(business.name))
        and names.all_new_values(before.names, name => name, name => is_visible(name)),
    )
    proved require names_can_be_seen

    words_can_be_seen = tx.keeps_rule(
      "the new words of a review or an answer have something to see in them",
      reviews.all_changes(
        before.reviews,
        (_, was, now) => review_rules.adds_no_invisible_text(was, now),
      ),
    )
    proved require words_can_be_seen
  }

  fn invariants(before: State, after: State, edit checks: saved_state.Checks) {
    State { reviews, contacts, .. } = after
    none_left_behind =
      reviews.all_changes(before.reviews, (id, _, _) => reviews.has(id) or not contacts.has(id))
    kept_together = checks.keeps_rule("contact details go when their review does", none_left_behind)
    proved require kept_together
  }
}
