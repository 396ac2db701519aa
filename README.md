# Reviews With a Second Word

A review page for one small business. A customer rates a visit, the owner gets one answer in which to put things right, and the customer may then rate again. Visitors read the three parts side by side, under the average of first impressions, the average of final verdicts, and how many unhappy customers were won back.

An answer that offers a remedy is a promise, with a due day. It's on the owners' "To put right" until one of them marks it done, and it counts in "Promises kept" only when the customer reports that they received it. If they report that they didn't, it's back on the list.

There's also a track record of which remedies worked, a list of what waits for each person, mail when it's their turn, and a private place for a customer's phone number. NOTES.md has the rules.

An owner who is signed in can type a phone number or an email address into "Search reviews", and the number's spacing doesn't matter. Country codes aren't converted, so "+447700900123" doesn't find "07700 900123", though "7700900123" does. A customer's search looks in their own contact details and in no address, and a visitor's in neither. A search for an address also finds anyone who put it in their contact details.

What someone types there while they're signed in stays out of the page's address and the browser's history. So a reload clears it, and a link that they copy doesn't have it. A visitor's search is in the address.

An owner's search finds an address by either spelling of its domain, such as müller.example and xn--mller-kva.example. Both are worked out from the domain as it was saved, in lower case and by Punycode alone. A browser's further rewriting, such as of "㎏" to "kg" or "。" to ".", is neither done nor undone, so search for such a domain as People shows it. For joining and signing in, a domain's two spellings are two addresses.

Only a reviewer's email address is checked, and not that they were a customer. Each address counts as a person, ann+1@example.com included, so anyone with two can be two reviewers, even an owner.

A live invitation holds its address, so that person can join only by accepting it. That lasts a week at most from when it was last sent, though an owner can send it again for another week.

There's no bar on an abusive reviewer, and no moderator. A customer who joins the business needs another address to be an owner.

An unhappy review that's withdrawn and written again that day is only in "To answer". A second "Not received" within 24 hours is only in "To put right".

Mail is given up after about three days without a relay. Erased contact details may remain on the server's disk and in backups.

## Starting it

    OWNER_EMAIL=you@example.com OWNER_PASSWORD=a-long-password stet run --watch

Open http://127.0.0.1:8081, sign in as that owner, and describe your business. To be a customer, create an account in a private window. `stet run` prints the code that it would mail you. This and the tests need Node 22.15 or later, and some tests need Chromium.

    stet prove --thorough
    stet test --thorough --scripts

Start reading at src/state.stet, which has the data and the rules, and src/access.stet, which says who may see and do what. The other files in src/ export what the screens in site/src/ call.

## What's proved
**Who may change what.** These hold for every change that the server can make, including any that's added later:
- Only the customer can give, change or withdraw their rating, and an owner gives none.
- Once the owner has answered, the first rating, its words and its visit are fixed, and the review stays.
- Only an owner can answer, and never their own review. An answer is never changed or removed.
- A second rating isn't taken away.
- A new answer is a promise just when it offers one of the four remedies, and a saved answer never becomes one. A promise stays, and its due day never changes.
- Only the customer can give, change or take back their report, and not as an owner. A promise is Kept, Declined or Not received by that report alone.
- Only an owner can mark a promise done, only while it's owed, and never on their own review. A mark isn't undone.
- No customer who has joined is disabled or made an owner, either of which would stop them from rating. Nor is an invitee disabled, or anyone who has a review.
- An invitee's role changes only as they're sent a new invitation.
- Every new name, subject, first review and answer has something to see in it. Which characters count as invisible is tested, for every one in Unicode.
- Only the customer can change a review's contact details, and they go when it does.
- Only an owner can describe the business, or set someone else's name.

**What's saved.** These hold for today's ways of saving, so a new one needs its own proof:
- Writing, changing, answering and rating again each save what was typed, on the review that was named, and change no other. Withdrawing removes just that review. A rating that's changed says when.
- A new review is published under just the name that its customer's page sent with it, and is refused if theirs is another. That the page shows the name that it sends is only tested.
- An answer is to the review as the owner saw it. If its visit or first rating has changed since, the answer is refused.
- Contact details are saved as typed, or erased by a blank, and that changes nothing else. That an owner is then shown the same details is only tested.
- A promise is saved with the due day that was typed, and a mark or a report with its time. A mark or a report changes no other promise, and no rating, answer, average or number won back.
- After a mark, the promise isn't owed, and after "Not received" it is. Repeating a report leaves the promise as it was, unless that's "Not received" after a new mark.
- Each of those is accepted exactly when NOTES.md allows it, unless it's from a screen that's out of date or the disk is full. That covers the limits on dates and due days, five reviews in 30 days, and one review for each day. The limits on the length of text are checked on every call, and aren't proved.

**Invitations.**
- Each is saved with whoever sent it last, and expires a week later. The check for expiry refuses it from then on. That its link goes through that check is only tested.
- Disabling or demoting an owner withdraws every saved invitation of theirs, and every one with no known sender. Those of other owners stay saved.

**What's read.** These and the figures hold for any reviews at all:
- Anyone can fetch any review. Its own page, the public list and "Your reviews" all get its three parts, its promise, its visit and its customer's name as they're saved.
- On a review's own page, a reader is told that they may change it, withdraw it, answer it or rate again exactly when the rules on who may do what allow it. The same goes for marking its promise, and for each report that would change something.
- A promise's standing, and whether it's owed, are as NOTES.md says, at any time.
- Paging through the list comes to an end, and gives each review that fits the filter and the search exactly once, newest first. With neither, that's every review. Which reviews fit a search is only tested, including that it looks in contact details and in both spellings of an address, and how it reads spaces, dashes and invisible characters.
- Each page begins just after the last review of the page before, even if reviews have been written or withdrawn since.
- "Your reviews" has all of a customer's and nobody else's. "To answer" has every review that the owner can answer, and no other.
- "To put right" is refused to all but owners. It has every owed promise and no other, by due day and then by when it was answered, and the number beside it counts them. The rest of each row is only tested, including its standing and its "Mark done".
- The number beside "Your reviews" is as NOTES.md says. That number, and the reason that someone can't write a review, depend only on their own role, reviews and promises.

**The figures.**
- Each average counts every saved review exactly once, and is right to the nearest tenth. The final one uses the second rating where there is one, and otherwise the first.
- Each customer who began with 1 or 2 stars counts once as unhappy, and as won back just when all such reviews of theirs ended with 4 or 5.
- The breakdown under "Won back" has each of those customers once, by the worst of their reviews. So it adds up to the unhappy, and agrees with the number won back.
- While there are no second ratings, the two averages are equal and nobody is won back, whatever the owner has answered.
- Each of the track record's two charts counts every review once, under its stars. Adding one up gives the front page's count of reviews and its average.
- The table of remedies lists each one that an unhappy review was offered, with the right counts.
- "Promises kept" counts those reported "Received", out of all that aren't reported "No thanks". The track record counts every promise once, under its standing.

**Privacy.**
- Apart from its customer and the owners, everyone gets the same replies and refusals whatever a review's contact details are, and whether or not it has any. src/privacy.stet proves that of searching, of saving details, and of the other calls that it lists. The compiler keeps every other call and the mail from reading them.
- A visitor's or a customer's search gives the same results whatever anyone's email address is.
- Joining and inviting put nothing of the person's address in the data that visitors read. They save just the name, and an invitation's sender and expiry.

The proofs don't cover the page, or how a call is sent. The public list fetches the saved reviews and accounts for itself, and that step is only tested. The proofs say nothing of a call that panics, or of timing, such as when an open page refreshes. They take on trust Stet's store and sign-in, including that only an invitation that hasn't been accepted can be withdrawn or sent again, that either ends its link, and that later ids sort after earlier ones.

## What's checked or only tested
Three rules are also checked on every save, whichever mutation makes it: a second rating needs an answer, a customer has one review for each day, and only they can change the name on their reviews.

That only owners see email addresses isn't proved in full. The compiler checks that only the owners' list of people, the search, the mail, and the files for signing in can read one. That the list of people is refused to a customer, and that joining, signing in and resetting a password give no address away, are only tested, by playing a scene with two different addresses.

The rest is only tested. That's all that the page shows and sends, mail and its words (including the reminders about promises, and how often they're sent), the rest of accounts, an expired invitation's freeing its address, and what happens with old screens, odd links, races, lost replies and crashes. src/model.tests, src/promise_model.tests and src/people_model.tests take random steps on the whole server, and compare it with plain lists of reviews, of promises and of people. src/search/plain_model.tests compares each person's searches with a plain one. src/upgrade.tests starts it on data that only an earlier release could save, such as invitations with no sender, or a refund with no due day.

src/search/history.tests takes random steps while signed in, and checks that a search works as a visitor's does and leaves no trace. test/signing_out.mjs looks for one in Chromium's own history. test/contrast.mjs reads the stars and the bars back from Chromium's pixels, in light and dark, with and without forced colors. Other browsers aren't tested.

The owner has said that tests are enough for email privacy, for what a search matches and for the rows of "To answer".

The access test notes that it can't trace to_put_right/count, which is 0 for every customer. That's proved instead. It also notes that people/set_role never made an owner, which is the rule.

The figures and the search read every review. test/full_size.mjs runs the built server with 1,000 of the longest, where they took about 15 ms and 120 ms, and pages through them all. An owner's search takes about 10 ms more to gather the private parts, and one of thirty numbers took about 150 ms. With a promise owed on each, "To put right" took about 30 ms. It also disables an owner who has sent 1,000 invitations, which took about 15 ms.

## Stet's parts
The page uses the starter's look, data_table, dialog, toasts, tabs, menus, relative_time, avatar and icons. It leaves out tooltips, since what a figure means is written beside it, where a phone shows it too. The stars and the bars are drawn by hand, since there's no part for them.

## Putting it online
Stet's pages are experimental.

For a hosting service, run `stet release --verify --target x86_64-linux-gnu` and then `stet deploy docker`, which adds a Dockerfile and out/backup. Ship everything in out/, and give it these settings. `stet doc DEPLOY BACKUPS` has the rest.
- HOST=0.0.0.0 serves other machines, and PORT is 8080 by default. HOSTS lists the names that people call it by, separated by commas, such as notes.example.com or a router's nas.lan or nas.fritz.box. The server refuses any other, apart from an address or a local name such as localhost.
- STET_BEHIND_PROXY=https says that a proxy in front of it handles TLS. With no proxy, as on a local network, set it to `none`. Passwords and cookies then travel unencrypted.
- DATA is the folder that it saves in, which has to be on a disk that lasts. After the first start, set DATA_THERE=1, so that it won't start empty if that disk is missing. Back it up with `out/backup --from FOLDER --to NEW_FOLDER`, and never with cp.
- OWNER_EMAIL and OWNER_PASSWORD add an owner. Use an address that's yours, since its mail can reset the password. If no owner can sign in, a new address adds another. Any owner can invite more, and can demote or disable the rest.
- SMTP is the mail relay's HOST:PORT, and SMTP_LOGIN is user:password@HOST if it needs a login. MAIL_FROM is the sender's address, and SITE_URL is where a mail's links lead. Without mail, nobody can join.
