# Reviews

## 2027-01-08, of commit 2843f77

### Bugs, worst first
Both are in searching, and both take unusual input.

1. **An address with an accent in its domain finds none of its customer's reviews.**
   - Input: in Chromium, join as `jo@müller.example` and write the review "Saddle". As an owner, type `jo@müller.example` into "Search reviews".
   - Right answer: Saddle. That's the address that Jo joined with, and by NOTES.md an owner's search looks in it. The ticket says "An address finds all of that customer's reviews."
   - What it did: "No reviews match.", and `müller` found nothing either. The list of people has Jo as `jo@xn--mller-kva.example`, and that spelling finds the review.
   - Also seen, by calling the server directly: `jo@müller.example` is refused at sign-in with Jo's password, and can join again as a second person.
2. **A number that's pasted with a figure space isn't found.** This one is minor.
   - Input: a review has the details `07700 900123`. An owner searches for `07700`, U+2007, `900123`.
   - Right answer: that review. NOTES.md says that a search takes a no-break space for a space, and U+2007 is the no-break space for use between digits.
   - What it did: "No reviews match." So did the dash U+2015, the thin space U+2009 and the zero-width space U+200B. U+00A0, U+202F and the usual dashes work.

### For the owner to decide
Each of these was seen. README.md or NOTES.md names the first five.
- **A search outlasts signing out.** An owner looked up `ann.lee@example.com`, opened her review and signed out. Back then showed her address in the search box, so the next person at that computer can read it.
- **An owner can raise their own figures.** `owner+1@example.com` joined, gave 1 star, was promised a refund, gave 5 and reported "Received". That counted as one won back and one promise kept.
- **An invitation can keep someone from reviewing.** An address that was invited to be an owner was refused when it tried to join as a customer. An owner can send it again each week, and accepting it makes the person an owner, who can't rate.
- **A number in a review's own words is public for good once it's answered.** After a mere thank-you, "Ring me on 07700 900123" couldn't be withdrawn, and a visitor's search for `900123` found it.
- **The owners' only mail can lead nowhere.** An unhappy review was withdrawn and written again that day. The one mail was about the first, which "isn't here".
- **Erased contact details stay on the server's disk.** They could still be read in the data folder's `state.1` after they were erased and the server had restarted.
- **A match doesn't show whose address it is.** A stranger joined as "Ann" and put `ann.lee@example.com` in their contact details. An owner's search for that address listed their review above the real Ann's.

### Blemishes
- A name that ends in U+202E reverses the page's words after it, including the day of the visit, on that customer's reviews.
- A name of 100 letters with no space makes the owner's page for an owed promise 1,449 pixels wide on a phone.

### What else was tried, and was right
- **On the built server:** most of the ticket's searches, as an owner, a customer and a visitor; capitals in other scripts; dates from year 0 to 9999; strangers' calls; two answers at once, three marks at once, and two owners demoting each other; an invitation's old link; OWNER_EMAIL naming a customer, an invitee and a demoted owner; `kill -9`, once with mail waiting for a relay that was down; and test/full_size.mjs.
- **In Chromium:** typing a search on a slow network and offline; paging with `+`, `&`, `%` and `#`; Back, reloads and mangled links; a review or a promise changing under an open dialog; two tabs on one second rating; "To put right" with 52 rows; the furthest time zones; and a restart under open pages. A visitor's open page got no traffic when contact details changed.
- **Not tried:** an earlier release's data, and anything that takes days to pass, such as an invitation's expiry.

## 2027-01-08, a second review, of commit 316645a
This looked where the one above didn't. The code is the same, so that one's bugs still stand.

### Bugs, worst first
1. **In a high-contrast theme, every rating is drawn as five full stars.**
   - Input: write "Brakes" and "Chain" with 1 star each, and "Gears" with 5. Open the front page and "To answer" in Chromium with `forced-colors: active`, which Windows' contrast themes turn on. It was emulated here, as in the Rendering panel of DevTools.
   - Right answer: Chain has one star of five, and the average 2.3 of five, since that's what the customers gave.
   - What it did: it drew five solid stars, all alike, beside "Awful" and beside "2.3". "To answer" has no word or number beside its stars, so there Chain and Gears both read as five-star reviews. A review's own page did the same, in the dark contrast theme. The track record's bars and the bar under "Won back" were invisible, though their numbers showed.
2. **An invitation that an earlier release disabled can't be sent again.** This one is minor.
   - Input: on a build of 47c86bf, invite `s@example.com` as a customer, and disable them before they accept. Start today's build on that data, and invite the same address.
   - Right answer: a new link. NOTES.md says that an unaccepted invitation can be sent again, and People says to do that by inviting the same address.
   - What it did: "That name or email address already has an account." Joining with that address got "That account has been disabled." Inviting worked once the owner had enabled them.

### For the owner to decide
Each of these was seen. NOTES.md names the last.
- **An invited customer's review is published under a name that the owner chose.** One was invited as "Mrs Jane Doe (always complains)". On a phone, neither the mail, "Choose a password" nor "Write a review" showed her that name, only its initials, and her review went out under it. She can change it afterward.
- **Mail is dropped if the relay is down for days.** After 96 hours, the mails about an unhappy review, its answer, its passed due day and an invitation didn't come in the day after the relay was back. After 60 hours, all four did.
- **A second "Not received" within a day is never mailed.** The owner marked a promise done again, and the customer at once reported it again. Three days later the owner still had no mail about that.

### Blemishes
- An invitation's mail doesn't name the business or its sender. A customer's doesn't say what they're invited to.
- Once the form for joining asks for its code, it offers no way to have a new one sent, or to correct a mistyped address.

### What else was tried, and was right
- **Earlier releases:** data saved by builds of 0fbf8dd, 47c86bf, b97ff90 and 49bd8f5, each ended by `kill -9`. Reviews, figures, contact details and sessions came through unchanged, and searches found them. Also their invitations' links, a mail that was waiting, going back to each old build, and an old page that sent an answer to the new server.
- **Days passing, on the simulated clock:** an invitation's last minutes, with a new link from "Forgot your password?"; an expired reset link; a due day 90 days on; one that passed under the open dialog; and the 30 days of a session and of the limit on reviews.
- **On the built server:** resetting and changing a password; a used code or link; an invitation sent partway through joining; odd addresses; refused and deferred mail among good mail; line breaks in the business's name in a mail; ten reviews at once against the limit; a call from another site; two servers on one folder; and a data file cut short.
- **In Chromium:** unsaved typing through reloads, Back, Cancel and a closed tab; several forms on one review; a session ending, and someone else signing in; Back after a demotion; typing before the script has come; HTML in a review; a table's last page emptying; a screen 320 pixels wide; and five other locales.
- **Not tried:** the Dockerfile and out/backup, since `stet deploy docker` needs a tool that this toolchain lacks. `stet release --verify` passed, but couldn't verify, for the same reason.
