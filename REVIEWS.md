# Reviews

## 2027-01-08, of commit 2843f77

### Bugs, worst first
Both are in searching, and both take unusual input.

1. **An address with an accent in its domain finds none of its customer's reviews.**
   - Input: in Chromium, join as `jo@müller.example` and write the review "Saddle". As an owner, type `jo@müller.example` into "Search reviews".
   - Right answer: Saddle. That's the address that Jo joined with, and by NOTES.md an owner's search looks in it. The ticket says "An address finds all of that customer's reviews."
   - What it did: "No reviews match.", and `müller` found nothing either. The list of people has Jo as `jo@xn--mller-kva.example`, and that spelling finds the review.
   - Also seen, by calling the server directly: `jo@müller.example` is refused at sign-in with Jo's password, and can join again as a second person.
2. **A number that's pasted with a figure space isn't found.** This one is minor.
   - Input: a review has the details `07700 900123`. An owner searches for `07700`, U+2007, `900123`.
   - Right answer: that review. NOTES.md says that a search takes a no-break space for a space, and U+2007 is the no-break space for use between digits.
   - What it did: "No reviews match." So did the dash U+2015, the thin space U+2009 and the zero-width space U+200B. U+00A0, U+202F and the usual dashes work.

### For the owner to decide
Each of these was seen. README.md or NOTES.md names the first five.
- **A search outlasts signing out.** An owner looked up `ann.lee@example.com`, opened her review and signed out. Back then showed her address in the search box, so the next person at that computer can read it.
- **An owner can raise their own figures.** `owner+1@example.com` joined, gave 1 star, was promised a refund, gave 5 and reported "Received". That counted as one won back and one promise kept.
- **An invitation can keep someone from reviewing.** An address that was invited to be an owner was refused when it tried to join as a customer. An owner can send it again each week, and accepting it makes the person an owner, who can't rate.
- **A number in a review's own words is public for good once it's answered.** After a mere thank-you, "Ring me on 07700 900123" couldn't be withdrawn, and a visitor's search for `900123` found it.
- **The owners' only mail can lead nowhere.** An unhappy review was withdrawn and written again that day. The one mail was about the first, which "isn't here".
- **Erased contact details stay on the server's disk.** They could still be read in the data folder's `state.1` after they were erased and the server had restarted.
- **A match doesn't show whose address it is.** A stranger joined as "Ann" and put `ann.lee@example.com` in their contact details. An owner's search for that address listed their review above the real Ann's.

### Blemishes
- A name that ends in U+202E reverses the page's words after it, including the day of the visit, on that customer's reviews.
- A name of 100 letters with no space makes the owner's page for an owed promise 1,449 pixels wide on a phone.

### What else was tried, and was right
- **On the built server:** most of the ticket's searches, as an owner, a customer and a visitor; capitals in other scripts; dates from year 0 to 9999; strangers' calls; two answers at once, three marks at once, and two owners demoting each other; an invitation's old link; OWNER_EMAIL naming a customer, an invitee and a demoted owner; `kill -9`, once with mail waiting for a relay that was down; and test/full_size.mjs.
- **In Chromium:** typing a search on a slow network and offline; paging with `+`, `&`, `%` and `#`; Back, reloads and mangled links; a review or a promise changing under an open dialog; two tabs on one second rating; "To put right" with 52 rows; the furthest time zones; and a restart under open pages. A visitor's open page got no traffic when contact details changed.
- **Not tried:** an earlier release's data, and anything that takes days to pass, such as an invitation's expiry.
