// Proves that a review's contact details make no difference to anyone but its customer and the
// owners, and that email addresses make none to a search but an owner's. Nothing calls this code.
// Add a case to `Read` for each new query that reads the State.
import calls { Edit }
import server/backend { Now, User }
import server/members { Members }
import server/private_rows { Private }
import ./account
import ./business
import ./contacts
import ./feed { Filter }
import ./first_word
import ./promise_figures
import ./saved_rank { owner_rank }
import ./scoreboard
import ./state { Contact, ContactDetails, State }
import ./to_put_right
import ./track_record
import ./turns

// What a review's contact details might have been instead. `contact` is none if there are none.
pub data Secret { review_id: Text, contact: Private<Contact>? }

fn Secret.swapped_into(self, db: State) -> State {
  var other = copy db
  other.set_contact(@review_id, @contact)
  other
}

// This doesn't ask access.stet, or a mistake there would change the rule along with the code.
fn Secret.may_be_known(self, db: State, user: User?) -> Bool {
  member = user else return false
  member.role >= owner_rank or db.reviews.get(@review_id)?.customer_id == member.id
}

// A refusal can give a secret away too.
type CallResult<T, E> = replied(T) | refused(E)

fn result_of<T, E>(call: fn() -> T fails E) -> CallResult<T, E> {
  :replied(call() catch failure { return :refused(failure) })
}

fn same_reply<T, E>(one: State, other: State, call: fn(State) -> T fails E) -> ProofOnly<Bool> {
  (first, second) = (result_of(() => call(one)), result_of(() => call(other)))
  proof_only(identical(first, second))
}

pub type Read =
  | me
  | profile
  | contact(id: Text)
  | review(id: Text)
  | figures
  | promise_figures
  | track_record
  | count
  | owed_count
  | my_name
  | obstacle
  | to_answer
  | my_reviews
  | to_put_right

pub fn no_query_tells(
  db: State,
  secret: Secret,
  user: User?,
  now: Now,
  asked: Read,
) -> ProofOnly<Bool> fails nothing {
  claim result

  if secret.may_be_known(db, user) { return proof_only(true) }
  other = secret.swapped_into(db)
  match (asked, user) {
    (:me, _) => same_reply(db, other, it => account.me(user, it))
    (:profile, _) => same_reply(db, other, it => business.profile(it))
    (:contact(id), _) => same_reply(db, other, it => contacts.for_review(user, it, id))
    (:review(id), _) => same_reply(db, other, it => feed.one(user, it, now, id))
    (:figures, _) => same_reply(db, other, it => scoreboard.figures(it))
    (:promise_figures, _) => same_reply(db, other, it => promise_figures.figures(it, now))
    (:track_record, _) => same_reply(db, other, it => track_record.details(it))
    (:count, _) => same_reply(db, other, it => turns.count(user, it, now))
    (:owed_count, _) => same_reply(db, other, it => to_put_right.count(user, it))
    (:my_name, some(member)) => same_reply(db, other, it => account.my_name(member, it))
    (:obstacle, some(member)) => same_reply(db, other, it => first_word.obstacle(member, it, now))
    (:to_answer, some(member)) => same_reply(db, other, it => turns.to_answer(member, it))
    (:my_reviews, some(member)) => same_reply(db, other, it => turns.my_reviews(member, it, now))
    (:to_put_right, some(member)) => same_reply(db, other, it => to_put_right.list(member, it, now))
    // A visitor is refused these before they run.
    (:my_name | :obstacle | :to_answer | :my_reviews | :to_put_right, none) => proof_only(true)
  }
}

// `contacts.set` is the one mutation that can read contact details, as main.stet claims. It
// compares them with what the caller says they were, so a stranger might try to use it to test a
// guess.
pub fn setting_details_tells_nothing(
  db: State,
  secret: Secret,
  user: User,
  id: Text,
  change: Edit<ContactDetails>,
) -> ProofOnly<Bool> fails nothing {
  claim result

  if secret.may_be_known(db, user) { return proof_only(true) }
  same_reply(db, secret.swapped_into(db), it => {
    var draft = copy it

    // allow(lost-edit): only the reply is compared.
    contacts.set(user, edit draft, id, change)
  })
}

// The list is proved apart from the other queries, since that's much quicker.
pub fn no_search_tells_details(
  db: State,
  accounts: Members,
  secret: Secret,
  user: User?,
  now: Now,
  filter: Filter,
  search: Text,
  after: Text,
) -> ProofOnly<Bool> fails nothing {
  claim result

  if secret.may_be_known(db, user) { return proof_only(true) }
  other = secret.swapped_into(db)
  same_reply(db, other, it => feed.list_for(user, it, accounts, now, filter, search, after))
}

// The two sets of accounts may differ in every address.
pub fn no_search_tells_an_address(
  db: State,
  accounts: Members,
  other_accounts: Members,
  user: User?,
  now: Now,
  filter: Filter,
  search: Text,
  after: Text,
) -> ProofOnly<Bool> fails nothing {
  claim result

  if user is some(member) and member.role >= owner_rank { return proof_only(true) }
  first = result_of(() => feed.list_for(user, db, accounts, now, filter, search, after))
  second = result_of(() => feed.list_for(user, db, other_accounts, now, filter, search, after))
  proof_only(identical(first, second))
}
