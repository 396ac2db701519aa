import test_tabs { css, open_tab }
import server/scenarios { anonymous, wait }
import ./helpers/accounts { join_by_form, joined, signed_in }
import ./helpers/reviews {
  fill_in_review, newest_stories, post_review, revising, story, typed_review, withdrawing,
}
import ./main { play }

with scenarios

test "a customer writes, changes and withdraws a review" {
  play(() => {
    ann = joined("ann")
    id = post_review(ann, 2)
    _ = ann.send(revising(id, 2, 2))
    expect story(id).customer == "ann" and story(id).opening.first.edited_at is none

    _ = ann.send(revising(id, 2, 3))
    expect story(id).opening.first.stars == 3 and story(id).opening.first.edited_at is not none

    ann.send(withdrawing(id))
    expect newest_stories().is_empty()
    expect story(id) fails e and e.message.contains("may have been withdrawn")
  })
}

test "nobody else can change or withdraw a review, not even the owner" {
  play(() => {
    id = post_review(joined("ann"), 1)
    for other in [joined("bo"), signed_in("owner")] {
      why = "Only the customer who wrote it can do that."
      expect other.send(revising(id, 1, 5)) fails e and e.message == why
      expect other.send(withdrawing(id)) fails e and e.message == why
    }

    expect anonymous().send(revising(id, 1, 5)) fails e and e.kind is :signed_out
    expect story(id).opening.first.stars == 1
  })
}

test "neither a visitor nor the owner can write a review" {
  play(() => {
    expect post_review(anonymous(), 5) fails e and e.kind is :signed_out
    expect post_review(signed_in("owner"), 5) fails e
      and e.message == "An owner can't rate their own business."
  })
}

test "a screen that's out of date can't undo or withdraw a newer version" {
  play(() => {
    ann = joined("ann")
    id = post_review(ann, 1)
    late_withdrawal = withdrawing(id)
    _ = ann.send(revising(id, 1, 3))
    expect ann.send(revising(id, 1, 2)) fails e and e.code == "changed_elsewhere"
    expect ann.send(late_withdrawal) fails e and e.code == "changed_elsewhere"
  })
}

test "a visit has to be from the past year, wherever the customer is" {
  play(() => {
    ann = joined("ann")
    for day in ["2027-03-02", "9999-12-31"] {
      expect post_review(ann, 3, day) fails e and e.message == "That day hasn't come yet."
    }

    expect post_review(ann, 3, "2026-02-28") fails e and e.message.contains("past year")
    _ = post_review(ann, 3, "2026-03-01")

    wait(2h)  // It's now March 2 in Auckland.
    _ = post_review(ann, 3, "2027-03-02")
  })
}

test "a customer has one review for each day that they visited" {
  play(() => {
    (ann, why) = (joined("ann"), "You've already reviewed your visit on that day.")
    (_, _) = (post_review(ann, 1), post_review(joined("bo"), 1))
    expect post_review(ann, 1) fails e and e.message == why

    other = post_review(ann, 1, "2027-02-01")
    moving =
      Server.first_word.revise(other, Edit.of(typed_review(1, "2027-02-01"), typed_review(1)))
    expect ann.send(moving) fails e and e.message == why
  })
}

test "a customer can write five reviews in 30 days, and can still change an old one" {
  play(() => {
    ann = joined("ann")
    oldest = post_review(ann, 1, "2026-03-01")
    for day in 1..=4 { _ = post_review(ann, 1, "2027-02-0{day}") }
    wait(24h * 29)
    expect post_review(signed_in("ann"), 1) fails e and e.message.contains("5 reviews in 30 days")

    wait(25h)
    _ = post_review(signed_in("ann"), 1)
    change = Edit.of(typed_review(1, "2026-03-01"), typed_review(2, "2026-03-01"))
    expect signed_in("ann").send(Server.first_word.revise(oldest, change)).stars == 2
  })
}

// ## Through the page

test "a visitor joins, writes a review, changes it and withdraws it" with test_tabs {
  play(() => {
    tab = open_tab("/")
    tab.click("Write a review")
    join_by_form(tab, "ann")
    fill_in_review(tab)
    tab.click("Publish review")
    expect tab.is_visible("ann · visited Mar 1, 2027") and tab.texts(css(".gist")) == ["Poor"]

    tab.click("Change review")
    expect tab.is_checked("2 stars") and tab.value("What happened?") == "They squeak."
    tab.click("4 stars")
    expect tab.count(css(".picker .on")) == 4
    tab.click("Save changes")
    expect tab.texts(css(".gist")) == ["Good"] and tab.has_text(css(".first"), "edited")

    tab.click("Withdraw")
    tab.click("Withdraw it")
    expect tab.is_visible("Your review has been withdrawn.") and tab.is_visible("No reviews yet")
  })
}

test "a mistake in a review is explained, and what was typed stays" with test_tabs {
  play(() => {
    tab = joined("ann").open_tab("/write")
    fill_in_review(tab)
    tab.type("What happened?", " ")
    tab.click("Publish review")
    expect tab.is_visible("Write a few words.")

    tab.type("What happened?", "x".repeat(1_001))
    tab.click("Publish review")
    expect tab.is_visible("Keep it to 1,000 characters.")

    tab.type("What happened?", "They squeak.")
    tab.type("Day of your visit", "2027-04-01")
    tab.click("Publish review")
    expect tab.is_visible("That day hasn't come yet.") and tab.is_checked("2 stars")
    expect newest_stories().is_empty()
  })
}

test "a customer who has reached the limit is told before they type, and nobody else is"
    with test_tabs {
  play(() => {
    ann = joined("ann")
    for day in 1..=4 { _ = post_review(ann, 1, "2027-02-0{day}") }
    expect ann.send(Server.first_word.obstacle()) is none

    id = post_review(ann, 1)
    tab = ann.open_tab("/write")
    expect tab.is_visible("You can write 5 reviews in 30 days. Please come back later.")
    expect tab.count(css("form")) == 0
    expect joined("bo").send(Server.first_word.obstacle()) is none

    ann.send(withdrawing(id))
    expect ann.send(Server.first_word.obstacle()) is none
  })
}

test "the owner isn't offered the form for a review" with test_tabs {
  play(() => {
    tab = signed_in("owner").open_tab("/")
    expect not tab.is_visible("Write a review")
    tab.visit("/write")
    expect tab.is_visible("An owner can't rate their own business.") and tab.count(css("form")) == 0
  })
}
