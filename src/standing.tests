import test_tabs { BrowserTab, css, open_tab }
import server/scenarios { wait }
import ./answers { answering, answering_by }
import ./due_day { moment_of }
import ./feed { story }
import ./first_word { post_review }
import ./helpers/accounts { joined, signed_in }
import ./main { play }
import ./state { Remedy, Stars }

with scenarios

// Returns the id of a new review that the owner has answered with a promise.
pub fn promised(
  customer: scenarios.TestClient,
  stars: Stars = 1,
  remedy: Remedy = :refund,
  due: Str = "2027-03-08",
) -> Text {
  id = post_review(customer, stars)
  signed_in("owner").send(answering_by(id, remedy, due))
  id
}

pub fn standing_now(id: Str) -> PromiseStanding? { story(id).promise?.standing }

pub fn progress_on(tab: BrowserTab) -> List<Text> { tab.texts(css(".promise > *")) }

pub fn wait_until(moment: Str) { wait(moment_of(moment) - Clock.now()) }

test "a promise is overdue from noon in UTC on the day after it's due" {
  play(() => {
    id = promised(joined("bo"))
    wait_until("2027-03-09T11:59:59Z")
    expect standing_now(id) == :promised
    wait_until("2027-03-09T12:00:00Z")
    expect standing_now(id) == :overdue
  })
}

test "a promise is shown wherever its answer is, and another answer shows none" with test_tabs {
  play(() => {
    ann = joined("ann")
    id = promised(ann)
    signed_in("owner").send(answering(post_review(ann, 1, "2027-02-01"), :explanation))
    for tab in [open_tab("/"), open_tab("/reviews/{id}"), ann.open_tab("/my-reviews")] {
      expect progress_on(tab) == ["Promised", "Due by Mar 8, 2027"]
    }
  })
}
