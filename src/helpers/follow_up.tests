// Making a promise, following it up, and reading where it stands.
import calls { ExportCall, Seen }
import test_tabs { BrowserTab, css, open_tab }
import server/scenarios { TestClient }
import ../promises { LatestMark }
import ../standing { PromiseStanding }
import ../state { Outcome, Remedy, Stars }
import ../to_put_right
import ./accounts { signed_in }
import ./reviews { answering_by, post_review, story }

// Returns the id of a new review that the owner has answered with a promise.
pub fn promised(
  customer: TestClient,
  stars: Stars = 1,
  remedy: Remedy = :refund,
  due: Str = "2027-03-08",
) -> Text {
  id = post_review(customer, stars)
  signed_in("owner").send(answering_by(id, remedy, due))
  id
}

pub fn marking(id: Str) -> ExportCall<()> {
  Server.promises.mark_done(Seen.of(LatestMark { review_id: id, at: story(id).promise?.marked_at }))
}

pub fn reporting(id: Str, outcome: Outcome?) -> ExportCall<()> {
  Server.promises.report(id, outcome)
}

pub fn standing_now(id: Str) -> PromiseStanding? { story(id).promise?.standing }

pub fn progress_on(tab: BrowserTab) -> List<Text> { tab.texts(css(".promise > *")) }

// Returns "" if the front page leaves it out.
pub fn promises_kept() -> Text {
  tab = open_tab("/")
  shown = tab.texts(css(".promises h2")).join("")
  tab.close()
  shown
}

// The customers on "To put right", in order. This checks its count too.
pub fn owed_to() -> List<Text> {
  owner = signed_in("owner")
  rows = owner.send(Server.to_put_right.list())
  expect owner.send(Server.to_put_right.count()) == rows.size
  rows.map(row => copy row.customer)
}
