import test_tabs { css, open_tab }
import time
import server/saved_state
import server/scenarios { anonymous }
import ./helpers/accounts { joined, signed_in }
import ./helpers/bike_shop { open_bike_shop }
import ./helpers/reviews { post_review, subjects }
import ./main { play }
import ./state { empty_state }

with scenarios

test "a visitor to a new site is told that there are no reviews" with test_tabs {
  play(() => { expect open_tab("/").is_visible("No reviews yet") })
}

test "a visitor reads a review's three parts together" with test_tabs {
  play(() => {
    open_bike_shop()
    tab = open_tab("/")
    tab.click("Brake service")
    expect tab.is_visible("Tom · visited Feb 17, 2027")
    expect tab.texts(css(".gist")) == ["Awful", "Redo the job", "Excellent"]
    expect tab.texts(css(".words")) == [
      "The brakes squealed worse than when I brought the bike in.",
      "I'm sorry, Tom. Bring it back and I'll do them again myself.",
      "Silent now, and they stop on a coin.",
    ]
    expect tab.attribute(css(".first .stars"), "aria-label") == "1 of 5 stars"
    expect tab.attribute(css(".first .lit"), "style") == "width: 20%;"
    expect tab.attribute(css(".second .lit"), "style") == "width: 100%;"
  })
}

test "each unhappy review shows its recovery, and no other does" with test_tabs {
  play(() => {
    open_bike_shop()
    expect open_tab("/").texts(css(".story .recovery")) == [
      "Won back",               // Grace
      "Waiting for the owner",  // Ruth
      "Not won back",           // Marcus
      "Yet to rate again",      // Yusuf
      "Won back",               // Tom
      "Not won back",           // Leo
      "Won back",               // Hannah
      "Won back",               // Tom
    ]
  })
}

test "the reviews come newest first, and the second page starts where the first ends"
    with test_tabs {
  play(() => {
    open_bike_shop()
    tab = open_tab("/")
    expect subjects(tab).size == 10 and subjects(tab)[0] == "New tires"
    expect subjects(tab)[9] == "Brake service"
    tab.click("Older reviews")
    expect subjects(tab) == ["Child's seat", "Puncture"] and not tab.is_visible("Older reviews")

    tab.click("Still open")  // A new filter starts from the first page.
    expect subjects(tab) == ["Battery check", "Gear adjustment"]
  })
}

test "a visitor filters and searches the reviews, and the figures stay whole" with test_tabs {
  play(() => {
    open_bike_shop()
    tab = open_tab("/")
    tab.click("Not won back")
    expect subjects(tab) == ["Wheel truing", "Bar tape"]
    tab.click("Won back")
    expect subjects(tab) == ["New tires", "Mudguards", "Annual tune-up", "Brake service"]

    tab.type("Search reviews", "TIRE")
    tab.reload()
    expect subjects(tab) == ["New tires", "Mudguards"]
    expect tab.texts(css(".figure")) == ["2.5", "3.7", "3 of 7"]

    tab.type("Search reviews", "tom  sorry coin")  // These are from three parts of one review.
    expect subjects(tab) == ["Brake service"]
    tab.type("Search reviews", "unicycle")
    expect tab.is_visible("No reviews match.")
  })
}

test "the next page keeps the filter and the search" with test_tabs {
  play(() => {
    (_, _) = (post_review(joined("bo"), 1), post_review(joined("joanna"), 5))
    for name in ["ann", "anna", "annie"] {
      customer = joined(name)
      for day in 1..=4 { _ = post_review(customer, 1, "2027-02-0{day}") }
    }

    tab = open_tab("/?show=still_open&search=ann")
    tab.click("Older reviews")
    expect tab.texts(css(".story hgroup p"))
      == ["ann · visited Feb 2, 2027", "ann · visited Feb 1, 2027"]
  })
}

// ## Paging

// A review's id is its number in two digits, and every third one is unhappy.
fn add_numbered(edit db: State, number: Int) {
  (day, stars) = (time.date(Moment.epoch()), if number % 3 == 0 { 1 } else { 5 })
  db.reviews.insert(number.zero_pad(2), Review {
    customer_id: "{number}",
    visit: Visit { subject: "Brakes", day },
    first: Rating { stars, words: "They squeak.", given_at: Moment.epoch() },
  })
}

fn numbered_reviews(count: Int) -> State {
  var db = empty_state()
  for number in 1..=count { add_numbered(edit db, number) }
  db
}

fn visitors_list(db: State, filter: Filter, search: Str, after: Str) -> FeedPage {
  now = Moment.epoch()
  list_for(none, db, saved_state.fake_tx("", now).members, now, filter, search, after)
}

fn ids_on(page: FeedPage) -> Text { page.stories.map(it => copy it.opening.id).join(" ") }

test "a full page only leads on if another review would be shown" {
  (filter, most_on_one_page) = each((Filter.everything, 10), (Filter.still_open, 32))
  full = visitors_list(numbered_reviews(most_on_one_page), filter, "", "")
  expect full.stories.size == 10 and full.next is none

  db = numbered_reviews(most_on_one_page + 1)
  next = visitors_list(db, filter, "", "").next else panic("a review was left out")
  last = visitors_list(db, filter, "", next)
  expect ids_on(last) == (if filter is :everything { "01" } else { "03" }) and last.next is none
}

test "a page follows on from the last, whatever has been written or withdrawn since" {
  var db = numbered_reviews(13)
  next = visitors_list(db, :everything, "", "").next else panic("a review was left out")
  db.reviews.remove(each("13", "04"))  // These began and ended the first page.
  if each(false, true) { add_numbered(edit db, 14) }
  expect ids_on(visitors_list(db, :everything, "", next)) == "03 02 01"
}

test "a link to a page that makes no sense leads to the newest reviews" {
  page = visitors_list(numbered_reviews(3), :everything, "", each("0", "02", " ", "nonsense"))
  expect ids_on(page) == "03 02 01"
}

test "a link can name a review that never was, however long its id" {
  db = numbered_reviews(3)
  expect ids_on(visitors_list(db, :everything, "", "review-02{"x".repeat(20_000)}")) == "02 01"
  expect ids_on(visitors_list(db, :everything, "", "review-")) == ""
}

// ## The longest search

test "the server refuses a search of 101 characters, even an owner's" {
  play(() => {
    for searcher in [anonymous(), signed_in("owner")] {
      expect searcher.send(Server.feed.list(:everything, "1".repeat(101), "")) fails e
        and e.kind is :invalid
        and e.message == "That search is too long."
    }
  })
}

test "a search can have 100 characters" {
  db = numbered_reviews(1)
  expect visitors_list(db, :everything, "é".repeat(100), "") succeeds
  expect visitors_list(db, :everything, "e".repeat(101), "") fails calls.CallError(e)
    and e.message == "That search is too long."
}
