import test_tabs { css, open_tab }
import server/scenarios { anonymous }
import ./helpers/accounts { joined, sign_in_by_form, signed_in }
import ./helpers/reviews { answering, post_review, rating_again, revising_second, story }
import ./main { play }
import ./state { Remedy }

with scenarios

test "a second rating waits for an answer of any kind, and leaves the first alone" {
  play(() => {
    ann = joined("ann")
    id = post_review(ann, 2)
    expect ann.send(rating_again(id, 5)) fails e
      and e.message == "You can rate again once the owner answers."

    signed_in("owner").send(answering(id, each(Remedy.redo, :explanation, :thanks)))
    expect ann.send(revising_second(id, 2, 5)) fails e
      and e.message == "You haven't given a second rating yet."

    ann.send(rating_again(id, 5))
    expect story(id).opening.first.stars == 2 and story(id).second?.stars == 5
  })
}

test "only the customer can give or change a second rating" {
  play(() => {
    (ann, others) = (joined("ann"), [joined("bo"), signed_in("owner")])
    id = post_review(ann, 1)
    others[1].send(answering(id))

    why = "Only the customer who wrote it can do that."
    for other in others {
      expect other.send(rating_again(id, 5)) fails e and e.message == why
    }

    expect anonymous().send(rating_again(id, 5)) fails e and e.kind is :signed_out

    ann.send(rating_again(id, 2))
    for other in others {
      expect other.send(revising_second(id, 2, 5)) fails e and e.message == why
    }
  })
}

test "a second rating can be changed, but not from a screen that hasn't seen it" {
  play(() => {
    ann = joined("ann")
    id = post_review(ann, 2)
    signed_in("owner").send(answering(id))
    ann.send(rating_again(id, 5))
    _ = ann.send(revising_second(id, 5, 5))
    expect story(id).second?.edited_at is none

    _ = ann.send(revising_second(id, 5, 1))
    expect ann.send(rating_again(id, 4)) fails e and e.message.contains("already given")
    expect ann.send(revising_second(id, 5, 4)) fails e and e.code == "changed_elsewhere"
    expect story(id).second?.stars == 1 and story(id).second?.edited_at is not none
  })
}

test "a customer gives a second rating with no words, and changes it later" with test_tabs {
  play(() => {
    ann = joined("ann")
    id = post_review(ann, 2)
    signed_in("owner").send(answering(id))
    tab = ann.open_tab("/reviews/{id}")
    tab.click("4 stars")
    tab.click("Publish second word")
    expect tab.texts(css(".gist")) == ["Poor", "Redo the job", "Good"]
      and tab.is_visible("Won back")

    tab.click("Change second rating")
    tab.click("1 star")
    tab.type("What happened next? (optional)", "It broke again.")
    tab.click("Save changes")
    expect tab.texts(css(".second p")) == ["Awful", "It broke again."]
    expect tab.is_visible("Not won back")
  })
}

test "a customer who follows the mail's link signs in, and is back at their review" with test_tabs {
  play(() => {
    id = post_review(joined("ann"), 2)
    signed_in("owner").send(answering(id))
    tab = open_tab("/reviews/{id}")
    tab.click("Sign in to have your say")
    sign_in_by_form(tab, "ann", "a-password")
    expect tab.address() == "/reviews/{id}" and tab.is_visible("Your second word")
  })
}
