// Anyone can make up a link, so no screen may trust its address.
import test_tabs { css }
import server/scenarios
import ./helpers/accounts { joined }
import ./helpers/reviews { post_review }
import ./main { play }

// These are the places where a screen reads its address. Add any new one.
const openings: List<Text> = [
  "/sign-in?review=", "/?show=", "/?search=", "/?after=review-", "/?after=x&search=", "/reviews/0",
  "/reset#", "/?private=",
]

// Each of these means something in an address.
const pieces: List<Text> = [
  "", ".", "..", "%2F", "%5C", "%20", "%23", "%25", "%26", "%3F", "%00", "%C3%A9",
]

test "an odd link still leads to a screen with a heading" with scenarios, test_tabs {
  set_time_limit(5m)
  play(() => {
    ann = joined("ann")
    (_, tab) = (post_review(ann, 1), ann.open_tab("/"))
    opening = openings[each(0..openings.size)]
    for piece in pieces {
      for ending in [copy piece, "7%2F{piece}%2F7"] {
        tab.visit(opening + ending)
        expect tab.count(css("main h1")) == 1
      }
    }
  })
}
