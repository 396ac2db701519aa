// These tests break each rule in `State.rules` on purpose. The mutations never do, so nothing else
// would notice if a rule were weakened or removed.
import server/rules
import server/scenarios { main_host }
import ./main { set_stage }

pub fn empty_state() -> State { State {} }

fn rating(stars: Stars) -> Rating { Rating { stars, words: "Hm.", given_at: Moment.epoch() } }

fn answer_by(owner_id: Str, remedy: Remedy = :redo) -> Answer {
  Answer { owner_id, remedy, words: "Sorry.", given_at: Moment.epoch() }
}

fn review_by(customer_id: Str, day: Int = 9) -> Review {
  visit = Visit { subject: "Brakes", day: time.date(Moment.epoch() + 24h * day) }
  Review { customer_id, visit, first: rating(1) }
}

fn due_on(day: Int) -> Promise { Promise { due: time.date(Moment.epoch() + 24h * day) } }

// Ann has a review at each stage, and the finished one has a promise. Olga is the owner, and wrote
// one before she was.
fn sample_state() -> State {
  var sample = State {}
  answer = answer_by("olga")
  sample.names.insert("ann", "Ann")
  sample.reviews.insert("waiting", review_by("ann", 1))
  sample.reviews.insert("answered", Review { ..review_by("ann", 2), answer })
  sample.reviews.insert("finished", Review { ..review_by("ann", 3), answer, second: rating(2) })
  sample.promises.insert("finished", due_on(9))
  sample.reviews.insert("olga's", review_by("olga", 4))
  sample.contacts.insert("olga's", contact_of("olga"))
  sample
}

// Returns the name of the rule that refuses this edit, or none if the rules allow it.
fn broken_rule(user_id: Str, make_edit: fn(edit State)) -> Text? {
  broken_rule_from(sample_state(), user_id, make_edit)
}

fn broken_rule_from(before: State, user_id: Str, make_edit: fn(edit State)) -> Text? {
  role = if user_id == "olga" { Role.owner } else { Role.customer }
  var tx = saved_state.fake_tx(user_id, Moment.epoch(), role.rank())
  rule_broken_in(edit tx, before, make_edit)
}

fn rule_broken_in(edit tx: saved_state.Tx, before: State, make_edit: fn(edit State)) -> Text? {
  var after = copy before
  make_edit(edit after)
  saved_state.run_rules(before, after, edit tx)
  tx.broken_rule.map(rule => Text("{rule.text()}"))
}

fn rule_against(user_id: Str, id: Str, make_edit: fn(edit Review)) -> Text? {
  broken_rule(user_id, db => { _ = db.reviews.update(id, review => make_edit(edit review)) })
}

test "only an owner can describe the business" {
  expect broken_rule("olga", db => { db.business.name = "Olga's" }) is none
  expect broken_rule("ann", db => { db.business.name = "Ann's" })
    == "only an owner can describe the business"
}

test "only an owner can set someone else's name" {
  expect broken_rule(each("cy", "olga"), db => db.names.put("cy", "Cy")) is none
  expect broken_rule("bo", db => db.names.put("cy", "Cy"))
    == "only an owner can set someone else's name"
}

test "only the customer can change the name on their reviews" {
  rule = "only the customer can change the name on their reviews"
  expect broken_rule("ann", db => db.names.put("ann", "A. B.")) is none
  expect broken_rule("olga", db => db.names.put("ann", "A liar")) == rule
  expect broken_rule("olga", db => db.names.remove("ann")) == rule
}

test "only the customer can give, change or withdraw their rating" {
  user_id = each("ann", "bo", "olga")
  rule: Text? = if user_id == "ann" {
    none
  } else {
    "only the customer can give, change or withdraw their rating"
  }

  expect broken_rule(user_id, db => db.reviews.put("new", review_by("ann"))) == rule
  expect broken_rule(user_id, db => db.reviews.remove("waiting")) == rule
  expect rule_against(user_id, "waiting", review => { review.first = rating(5) }) == rule
  expect rule_against(user_id, "answered", review => { review.second = rating(5) }) == rule
  expect rule_against(user_id, "finished", review => { review.second = rating(5) }) == rule
}

test "a review can't be taken over or handed on" {
  expect rule_against(each("ann", "bo"), "waiting", review => { review.customer_id = "bo" })
    == "only the customer can give, change or withdraw their rating"
}

test "the store refuses a customer's second review of one day" {
  reviews = sample_state().reviews
  expect reviews.has_conflict("new", review_by("ann", 1))
  expect not reviews.has_conflict("new", each(review_by("ann", 4), review_by("bo", 1)))
}

test "an owner gives no ratings" {
  rule = "an owner gives no ratings"
  expect broken_rule("olga", db => db.reviews.put("new", review_by("olga"))) == rule
  expect rule_against("olga", "olga's", review => { review.first = rating(5) }) == rule
}

// Saves an account, and returns all the accounts and its id. This needs a scene, for its disk.
fn accounts_with(role: Role) -> (members.Members, Text) {
  with saved_state.Store = database.open_in("data", store_options) {
    password = members.hash_password("a-password", database)
    id = database.change(rules.no_caller(), (_, tx) => {
      member = members.add_account(edit tx, "cy@example.com", password, database)
      members.set_role(edit tx, member.id, role.rank(), members.allowed_by_app(), database)
      copy member.id
    })

    accounts = copy database.members().value
    database.close()
    (accounts, id)
  }
}

// The call arrived as a customer's, and they have `role_now` by the time that it's saved.
fn rule_against_writing(role_now: Role) -> Text? {
  (accounts, id) = accounts_with(role_now)
  var tx = saved_state.fake_tx(id, Moment.epoch(), Role.customer.rank())
  tx.members = accounts
  rule_broken_in(edit tx, State {}, db => db.reviews.put("new", review_by(id)))
}

// No call can make a customer an owner, so this sets up by hand what one would leave.
test "a new review's writer is still a customer when it's saved" with scenarios {
  set_stage(false, () => {
    role_now = each(Role.customer, Role.owner)
    broken = main_host().run_function(() => rule_against_writing(role_now))
    if role_now is :owner {
      expect broken == "a new review's writer is still a customer when it's saved"
    } else {
      expect broken is none
    }
  })
}

test "the first rating is fixed once the owner has answered" {
  (id, rule) =
    (each("answered", "finished"), "the first rating is fixed once the owner has answered")
  expect rule_against("ann", id, review => { review.first.stars = 5 }) == rule
  expect rule_against("ann", id, review => { review.first.words = "Fine." }) == rule
  expect rule_against("ann", id, review => { review.visit.subject = "Gears" }) == rule
  expect broken_rule("ann", db => db.reviews.remove(id)) == rule
}

test "a second rating isn't taken away" {
  expect rule_against("ann", "finished", review => { review.second = none })
    == "a second rating isn't taken away"
}

fn rule_against_answering(remedy: Remedy, promise: Promise?) -> Text? {
  broken_rule("olga", db => {
    _ = db.reviews.update("waiting", review => { review.answer = answer_by("olga", remedy) })
    if promise is some(made) { db.promises.put("waiting", made) }
  })
}

test "only an owner can answer, and never their own review" {
  rule = "only an owner can answer, and never their own review"
  expect rule_against_answering(:redo, due_on(9)) is none
  expect rule_against("bo", "waiting", review => { review.answer = answer_by("bo") }) == rule
  expect rule_against("olga", "waiting", review => { review.answer = answer_by("bo") }) == rule
  expect rule_against("olga", "olga's", review => { review.answer = answer_by("olga") }) == rule
}

test "an answer is never changed, replaced or removed" {
  (user_id, rule) = (each("olga", "ann"), "an answer is never changed, replaced or removed")
  other = answer_by("olga", :refund)
  expect rule_against(user_id, "answered", review => { review.answer = other }) == rule
  expect rule_against(user_id, "answered", review => { review.answer = none }) == rule
}

test "a promise is made just when an answer offers a remedy" {
  rule = "a promise is made just when an answer offers a remedy"
  expect rule_against_answering(each(Remedy.redo, :replacement, :refund, :discount), none) == rule
  expect rule_against_answering(each(Remedy.explanation, :thanks), due_on(9)) == rule
  id = each("waiting", "answered", "missing")
  expect broken_rule("olga", db => db.promises.put(id, due_on(9))) == rule
}

test "a promise is never removed, and its due day never changes" {
  (user_id, rule) =
    (each("olga", "ann"), "a promise is never removed, and its due day never changes")
  expect broken_rule(user_id, db => db.promises.put("finished", due_on(10))) == rule
  expect broken_rule(user_id, db => db.promises.remove("finished")) == rule
}

fn rule_against_promise(user_id: Str, was: Promise, now: Promise, id: Str = "finished") -> Text? {
  var before = sample_state()
  before.promises.put(id, was)
  broken_rule_from(before, user_id, db => db.promises.put(id, now))
}

fn marked(ago: Duration = 0s) -> Promise {
  Promise { ..due_on(9), marked_at: Moment.epoch() - ago }
}

test "only an owner can mark a promise done, and never on their own review" {
  rule = "only an owner can mark a promise done, and never on their own review"
  expect rule_against_promise("olga", due_on(9), marked()) is none
  expect rule_against_promise(each("ann", "bo"), due_on(9), marked()) == rule
  expect rule_against_promise("olga", due_on(9), marked(), "olga's") == rule
}

test "only an owed promise is marked, and a mark is never undone or backdated" {
  rule = "only an owed promise is marked, and a mark is never undone or backdated"
  expect rule_against_promise("olga", marked(1h), each(marked(), due_on(9))) == rule
  expect rule_against_promise("olga", due_on(9), marked(1h)) == rule
}

fn reported(outcome: Outcome, is_marked_since_report: Bool = false) -> Promise {
  Promise {
    ..marked(),
    report: Report { outcome, given_at: Moment.epoch() },
    is_marked_since_report,
  }
}

test "only the customer can give, change or take back their report, and not as an owner" {
  rule = "only the customer can give, change or take back their report, and not as an owner"
  (was, now) = each(
    (marked(), reported(:received)),
    (reported(:not_received), reported(:no_thanks)),
    (reported(:not_received), marked()),
    (reported(:not_received, true), reported(:not_received)),
  )

  expect rule_against_promise("ann", was, now) is none
  expect rule_against_promise(each("bo", "olga"), was, now) == rule
  expect rule_against_promise("olga", was, now, "olga's") == rule
}

test "answering a report is a mark, even at the same moment as the last" {
  (was, now) = (reported(:not_received), reported(:not_received, true))
  expect rule_against_promise("olga", was, now) is none
  expect rule_against_promise("ann", was, now)
    == "only an owner can mark a promise done, and never on their own review"
}

fn contact_of(customer_id: Str) -> Private<Contact> {
  Private(customer_id, Contact { details: "555 0142" })
}

test "only the customer can change their contact details" {
  (other, rule) = (each("bo", "olga"), "only the customer can change their contact details")
  expect broken_rule("ann", db => db.contacts.put("waiting", contact_of("ann"))) is none
  expect broken_rule("ann", db => db.contacts.put("waiting", contact_of(other))) == rule
  expect broken_rule(other, db => db.contacts.put("waiting", contact_of(other))) == rule
  expect broken_rule("ann", db => db.contacts.remove("olga's")) == rule
}

test "contact details go when their review does" {
  expect broken_rule("olga", db => db.reviews.remove("olga's"))
    == "contact details go when their review does"
}

test "an owner can't wipe out a second rating along with their answer" {
  reopening = rule_against("olga", "finished", review => {
    review = Review { ..review, answer: none, second: none }
  })

  expect reopening == "only the customer can give, change or withdraw their rating"
}

test "a new name has something to see in it" {
  rule = "a new name has something to see in it"
  expect broken_rule("ann", db => db.names.put("ann", "\u{ad}")) == rule
  expect broken_rule("olga", db => { db.business.name = "\u{ad}" }) == rule
}

test "the new words of a review or an answer have something to see in them" {
  rule = "the new words of a review or an answer have something to see in them"
  answer = Answer { ..answer_by("olga", :thanks), words: "\u{ad}" }
  expect rule_against("ann", "waiting", review => { review.visit.subject = "\u{ad}" }) == rule
  expect rule_against("ann", "waiting", review => { review.first.words = "\u{ad}" }) == rule
  expect rule_against("olga", "waiting", review => { review.answer = answer }) == rule
}
