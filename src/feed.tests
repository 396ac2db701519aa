import test_tabs { css, open_tab }
import server/scenarios { anonymous }
import ./bike_shop { open_bike_shop }
import ./main { play }

with scenarios

pub fn story(id: Str) -> Story { anonymous().send(Server.feed.one(id)).story }

pub fn newest_stories() -> List<Story> { anonymous().send(Server.feed.list("")).stories }

test "a visitor to a new site is told that there are no reviews" with test_tabs {
  play(() => { expect open_tab("/").is_visible("No reviews yet") })
}

test "a visitor reads a review's three parts together" with test_tabs {
  play(() => {
    open_bike_shop()
    tab = open_tab("/")
    tab.click("Brake service")
    expect tab.is_visible("Tom · visited Feb 17, 2027")
    expect tab.texts(css(".gist")) == ["Awful", "Redo the job", "Excellent"]
    expect tab.texts(css(".words")) == [
      "The brakes squealed worse than when I brought the bike in.",
      "I'm sorry, Tom. Bring it back and I'll do them again myself.",
      "Silent now, and they stop on a coin.",
    ]
    expect tab.attribute(css(".first .stars"), "aria-label") == "1 of 5 stars"
    expect tab.attribute(css(".first .lit"), "style") == "width: 20%;"
    expect tab.attribute(css(".second .lit"), "style") == "width: 100%;"
  })
}

test "each unhappy review says where it stands, and no other does" with test_tabs {
  play(() => {
    open_bike_shop()
    expect open_tab("/").texts(css(".story .recovery")) == [
      "Won back",               // Grace
      "Waiting for the owner",  // Ruth
      "Not won back",           // Marcus
      "Yet to rate again",      // Yusuf
      "Won back",               // Tom
      "Not won back",           // Leo
      "Won back",               // Hannah
      "Won back",               // Tom
    ]
  })
}
