import test_tabs { css, open_tab }
import server/scenarios
import ./helpers/bike_shop { open_bike_shop }
import ./main { play }

with scenarios, test_tabs

test "the track record shows how the ratings moved, and what came of each remedy" {
  play(() => {
    open_bike_shop()
    tab = open_tab("/track-record")
    expect tab.texts(css(".first dt")) == ["5 stars", "4 stars", "3 stars", "2 stars", "1 star"]
    expect tab.texts(css(".first dd")) == ["2", "1", "1", "5", "3"]
    expect tab.texts(css(".final dd")) == ["4", "4", "1", "2", "1"]

    // Both charts have the scale of the longest bar, which is 5.
    expect tab.attribute(css(".first dl > :first-child .bar"), "style") == "width: 40%;"
    expect tab.attribute(css(".final dl > :first-child .bar"), "style") == "width: 80%;"

    expect tab.texts(css("tbody td")).join("|")
      == "Redo the job|4|3|2|Replacement|1|1|1|Refund|1|1|1|Money off next time|1|1|0"
  })
}

test "a new site's track record is empty" {
  play(() => {
    tab = open_tab("/track-record")
    expect tab.texts(css(".final dd")) == ["0", "0", "0", "0", "0"]
    expect tab.is_visible("No unhappy review has been answered yet.")
  })
}

test "the track record says what's checked about a reviewer" {
  play(() => {
    caveat = "Only a reviewer's email address is checked, and not that they were a customer."
    expect open_tab("/track-record").is_visible(caveat)
  })
}
