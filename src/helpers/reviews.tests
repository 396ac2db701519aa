// Writing, answering and reading reviews. A helper whose name ends in "ing" returns a call, for a
// client to send.
import calls { Edit, ExportCall, Seen }
import test_tabs { BrowserTab, css }
import server/scenarios { TestClient, anonymous }
import ../../share/remedies { is_promise }
import ../account
import ../answers
import ../contacts
import ../feed { Story }
import ../first_word { FirstWord }
import ../second_word { SecondWord }
import ../state { ContactDetails, Remedy, SomeWords, Stars, Subject, UserName }
import ../turns
import ./dates { day_of }

// ## The first word

const usual_day = "2027-02-27"
const usual_subject = "Brakes"
const usual_words = "They squeak."

pub fn typed_review(stars: Stars, day: Str = usual_day) -> FirstWord {
  FirstWord { subject: usual_subject, day: day_of(day), stars, words: usual_words }
}

// The call has the name that their screen would show.
pub fn writing(customer: TestClient, typed: FirstWord) -> ExportCall<Text> {
  name = UserName.of(customer.send(Server.account.me())?.name else "A visitor")
  Server.first_word.write(name else panic("that's a name"), typed)
}

// Returns the review's id. A customer has one review for each day, so give a second one its `day`.
pub fn post_review(
  customer: TestClient,
  stars: Stars,
  day: Str = usual_day,
  subject: Subject = usual_subject,
  words: SomeWords = usual_words,
) -> Text {
  customer.send(writing(customer, FirstWord { subject, day: day_of(day), stars, words }))
}

pub fn revising(id: Str, from: Stars, to: Stars) -> ExportCall<FirstWord> {
  Server.first_word.revise(id, Edit.of(typed_review(from), typed_review(to)))
}

pub fn withdrawing(id: Str) -> ExportCall<()> {
  Server.first_word.withdraw(Seen.of(story(id).opening))
}

pub fn fill_in_review(tab: BrowserTab) {
  tab.click("2 stars")
  tab.type("What did you come for?", usual_subject)
  tab.type("What happened?", usual_words)
}

pub fn leaving_contact(id: Str, details: ContactDetails) -> ExportCall<ContactDetails> {
  Server.contacts.set(id, Edit<ContactDetails>.of("", details))
}

// ## The answer

pub fn answering(id: Str, remedy: Remedy = :redo) -> ExportCall<()> {
  answering_by(id, remedy, usual_due_day(remedy))
}

pub fn usual_due_day(remedy: Remedy) -> Str? {
  if is_promise(remedy) { "2027-03-08" } else { none }
}

pub fn answering_by(id: Str, remedy: Remedy, due: Str?) -> ExportCall<()> {
  Server.answers.send(Seen.of(story(id).opening), remedy, "Bring it back.", due.map(day_of))
}

pub fn fill_in_answer(office: BrowserTab) {
  office.click("Refund")
  office.type("Due day", "2027-03-08")
  office.type("Your words", "It's on us.")
}

// ## The second word

fn second_word(stars: Stars) -> SecondWord { SecondWord { stars, words: "I went back." } }

pub fn rating_again(id: Str, stars: Stars) -> ExportCall<()> {
  Server.second_word.give(id, second_word(stars))
}

pub fn revising_second(id: Str, from: Stars, to: Stars) -> ExportCall<SecondWord> {
  Server.second_word.revise(id, Edit.of(second_word(from), second_word(to)))
}

// ## Reading

pub fn story(id: Str) -> Story { anonymous().send(Server.feed.one(id)).story }

pub fn newest_stories() -> List<Story> {
  anonymous().send(Server.feed.list(:everything, "", "")).stories
}

// The subjects of the reviews that the tab lists.
pub fn subjects(tab: BrowserTab) -> List<Text> { tab.texts(css(".story h3")) }

// The subjects on the first page that the server finds, with spaces between them.
pub fn found_by(searcher: TestClient, search: Str) -> Text {
  page = searcher.send(Server.feed.list(:everything, search, ""))
  page.stories.map(it => Text(it.opening.visit.subject)).join(" ")
}

// The number beside "Your reviews", or an owner's "To answer".
pub fn number_of(customer: TestClient) -> Int { customer.send(Server.turns.count()) }
