import test_tabs { open_tab }
import server/scenarios
import ./helpers/accounts { joined, signed_in }
import ./helpers/dates { wait_until }
import ./helpers/follow_up { progress_on, promised, standing_now }
import ./helpers/reviews { answering, post_review }
import ./main { play }

with scenarios

test "a promise is overdue from noon in UTC on the day after it's due" {
  play(() => {
    id = promised(joined("bo"))
    wait_until("2027-03-09T11:59:59Z")
    expect standing_now(id) == :promised
    wait_until("2027-03-09T12:00:00Z")
    expect standing_now(id) == :overdue
  })
}

test "a promise is shown wherever its answer is, and another answer shows none" with test_tabs {
  play(() => {
    ann = joined("ann")
    id = promised(ann)
    signed_in("owner").send(answering(post_review(ann, 1, "2027-02-01"), :explanation))
    for tab in [open_tab("/"), open_tab("/reviews/{id}"), ann.open_tab("/my-reviews")] {
      expect progress_on(tab) == ["Promised", "Due by Mar 8, 2027"]
    }
  })
}
