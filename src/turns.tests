import test_tabs { css }
import server/scenarios
import ./helpers/accounts { joined, signed_in }
import ./helpers/bike_shop { open_bike_shop }
import ./helpers/dates { wait_until }
import ./helpers/follow_up { marking, promised, reporting }
import ./helpers/reviews { fill_in_answer, number_of, post_review, rating_again, subjects }
import ./main { play }

with scenarios, test_tabs

test "the owner works through the unanswered reviews, the unhappiest first" {
  play(() => {
    open_bike_shop()
    office = signed_in("owner").open_tab("/to-answer")
    expect office.texts(css(".row-link")) == ["Battery check", "Child's seat", "Bike fitting"]
    expect office.texts(css("tbody td:nth-child(3)")) == ["Ruth", "Sofia", "Elena"]
    expect office.attribute(css("[aria-label='4 of 5 stars'] .lit"), "style") == "width: 80%;"
    expect office.texts(css("nav .badge")) == ["3", "7"]  // The second is beside "To put right".

    office.click("Battery check")
    fill_in_answer(office)
    office.click("Publish answer")
    office.click("Publish it")
    office.back()
    expect office.texts(css(".row-link")) == ["Child's seat", "Bike fitting"]
    expect office.texts(css("nav .badge")) == ["2", "8"]
  })
}

test "equally unhappy reviews are listed oldest first, and no heading shows a digit" {
  play(() => {
    for (name, stars) in [("ann", 3), ("cy", 1), ("bo", 1)] { _ = post_review(joined(name), stars) }
    office = signed_in("owner").open_tab("/to-answer")
    expect office.texts(css("tbody td:nth-child(3)")) == ["cy", "bo", "ann"]
    expect office.texts(css("thead th")) == ["Review", "Rating", "Customer", "Written"]
  })
}

test "a customer sees their own reviews, and is reminded only when it's their turn" {
  play(() => {
    open_bike_shop()
    expect number_of(signed_in("Yusuf")) == 0
    wait_until("2027-03-09T12:00:00Z")  // His promise is then overdue.
    tom = signed_in("Tom").open_tab("/my-reviews")
    expect subjects(tom) == ["Mudguards", "Brake service"]
    for name in ["Tom", "Priya", "Ruth"] {
      tab = signed_in(name).open_tab("/my-reviews")
      expect tab.count(css("nav .badge")) == 0 and not tab.is_visible("Give your second word")
    }

    yusuf = signed_in("Yusuf").open_tab("/my-reviews")
    expect yusuf.texts(css("nav .badge")) == ["1"]
    yusuf.click("Give your second word")
    yusuf.click("5 stars")
    yusuf.click("Publish second word")
    expect yusuf.count(css("nav .badge")) == 0
  })
}

test "both lists say when they're empty, and a customer can't open the owner's" {
  play(() => {
    expect signed_in("owner").open_tab("/to-answer").is_visible("Nobody is waiting")
    tab = joined("ann").open_tab("/my-reviews")
    expect tab.is_visible("You haven't written a review yet.")
    tab.visit("/to-answer")
    expect tab.is_visible("Only the owner can answer a review.")
  })
}

test "a marked promise counts once whatever the ratings, until the customer reports" {
  play(() => {
    (ann, owner) = (joined("ann"), signed_in("owner"))
    (stars, rates_again, by_ratings) = each((3, false, 1), (3, true, 0), (4, false, 0))
    id = promised(ann, stars)
    if rates_again { ann.send(rating_again(id, 1)) }
    expect number_of(ann) == 0
    for _ in 0..2 {
      owner.send(marking(id))
      tab = ann.open_tab("/my-reviews")
      expect tab.texts(css("nav .badge")) == ["1"] and tab.is_visible("Say if you received it")
      ann.send(reporting(id, :not_received))
      expect number_of(ann) == by_ratings
    }

    owner.send(marking(id))
    ann.send(reporting(id, :no_thanks))
    expect number_of(ann) == by_ratings
  })
}
