import test_tabs { css, open_tab }
import time
import server/scenarios
import ./helpers/bike_shop { open_bike_shop }
import ./main { play }
import ./state { Answer, Rating, Visit }

fn rated(stars: Stars) -> Rating { Rating { stars, words: "", given_at: Moment.epoch() } }

fn unanswered(customer_id: Str, first: Stars) -> Review {
  visit = Visit { subject: "Brakes", day: time.date(Moment.epoch()) }
  Review { customer_id, visit, first: rated(first) }
}

fn answered(customer_id: Str, first: Stars, second: Stars?) -> Review {
  answer = Answer { owner_id: "olga", remedy: :redo, words: "", given_at: Moment.epoch() }
  Review { ..unanswered(customer_id, first), answer, second: second.map(stars => rated(stars)) }
}

test "a second rating replaces the first even if it's lower, and a half rounds up" {
  board = scoreboard_of([
    answered("ann", 5, 1),
    answered("bo", 4, none),
    unanswered("cy", 4),
    unanswered("di", 4),
  ])
  expect board.first_average == 43 and board.final_average == 33 and board.unhappy == 0
}

test "an unhappy customer counts once, by the worst of their reviews in either order" {
  (other, recovery) = each(
    (answered("ann", 2, 4), Recovery.won_back),
    (answered("ann", 2, none), Recovery.awaiting_customer),
    (unanswered("ann", 2), Recovery.awaiting_owner),
    (answered("ann", 2, 3), Recovery.not_won_back),
    (unanswered("ann", 3), Recovery.won_back),
  )
  reviews: List<Review> = [answered("ann", 1, 5), other]
  board = scoreboard_of(reviews)
  expect board == scoreboard_of(reviews.reversed())
  expect board.unhappy == 1 and (board.won_back == 1) == (recovery is :won_back)
  expect board.standings.filter(it => it.customers > 0)
    == [RecoveryCount { recovery, customers: 1 }]
}

// The shop's first ratings add up to 30, and its final ones to 44.
test "the page shows both averages, and how many were won back" with scenarios, test_tabs {
  play(() => {
    open_bike_shop()
    tab = open_tab("/")
    expect tab.texts(css(".score h2")) == ["First impressions", "Final verdicts", "Won back"]
    expect tab.texts(css(".score .figure")) == ["2.5", "3.7", "3 of 7"]
    expect tab.attribute(css(".score:nth-child(2) .lit"), "style") == "width: 74%;"
    expect tab.is_visible("Up 1.2") and tab.has_text(css(".scores"), "12 reviews")
    expect tab.texts(css(".legend li"))
      == ["3 won back", "1 yet to rate again", "1 waiting for the owner", "2 not won back"]
    expect tab.attribute(css(".shares .not_won_back"), "style") == "flex-grow: 2;"
  })
}

test "a new site shows no averages" with scenarios, test_tabs {
  play(() => {
    expect open_tab("/").texts(css(".score .figure")) == ["–", "–", "–"]
  })
}
