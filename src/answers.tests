import test_tabs { css }
import server/scenarios { TestClient, anonymous }
import ./helpers/accounts { invited, joined, signed_in }
import ./helpers/reviews { answering, fill_in_answer, post_review, revising, story, withdrawing }
import ./main { play }

with scenarios

test "only the owner can answer" {
  play(() => {
    ann = joined("ann")
    id = post_review(ann, 1)
    for customer in [ann, joined("bo")] {
      expect customer.send(answering(id)) fails e
        and e.message == "Only the owner can answer a review."
    }

    expect anonymous().send(answering(id)) fails e and e.kind is :signed_out
    signed_in("owner").send(answering(id))
    expect story(id).answer?.words == "Bring it back."
  })
}

test "the business gets one answer, however many owners it has" {
  play(() => {
    (id, owner) = (post_review(joined("ann"), 1), signed_in("owner"))
    owner.send(answering(id))
    for either in [owner, invited("pat", :owner).0] {
      expect either.send(answering(id, :refund)) fails e
        and e.message == "This review has already had its one answer."
    }

    expect story(id).answer?.remedy == :redo
  })
}

test "an answer fixes the first rating" {
  play(() => {
    ann = joined("ann")
    id = post_review(ann, 1)
    signed_in("owner").send(answering(id))

    why = "The owner has answered, so your first rating is now fixed."
    expect ann.send(revising(id, 1, 5)) fails e and e.message == why
    expect ann.send(withdrawing(id)) fails e and e.message == why
  })
}

test "an answer is refused if the review has changed or gone since the owner saw it" {
  play(() => {
    (ann, owner) = (joined("ann"), signed_in("owner"))
    id = post_review(ann, 5)
    late_thanks = answering(id, :thanks)
    _ = ann.send(revising(id, 5, 1))
    expect owner.send(late_thanks) fails e and e.code == "changed_elsewhere"

    ann.send(withdrawing(id))
    expect owner.send(late_thanks) fails e and e.message.contains("may have been withdrawn")
  })
}

// ## Through the page

test "the owner is asked before their one answer is published" with test_tabs {
  play(() => {
    id = post_review(joined("ann"), 1)
    office = signed_in("owner").open_tab("/reviews/{id}")
    fill_in_answer(office)
    office.click("Publish answer")
    office.click("Keep writing")
    expect story(id).answer is none and office.value("Your words") == "It's on us."

    office.click("Publish answer")
    office.click("Publish it")
    expect office.texts(css(".answer p")) == ["Refund", "It's on us."]
    expect office.is_visible("Your answer is published.")
  })
}

fn buttons(reader: TestClient, id: Str) -> List<Text> {
  reader.open_tab("/reviews/{id}").texts(css("main button"))
}

test "each reader is offered just what the server allows them" with test_tabs {
  play(() => {
    (ann, bo, owner) = (joined("ann"), joined("bo"), signed_in("owner"))
    id = post_review(ann, 1)
    expect buttons(ann, id) == ["Change review", "Withdraw", "Save details"]
    expect buttons(owner, id) == ["Publish answer"]
    expect buttons(bo, id).is_empty() and buttons(anonymous(), id).is_empty()

    owner.send(answering(id))
    expect buttons(ann, id)
      == ["Received", "No thanks", "Not received", "Publish second word", "Save details"]
    expect buttons(bo, id).is_empty() and buttons(owner, id) == ["Mark done"]
  })
}
