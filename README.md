# Reviews With a Second Word

This is a review page for one small business. A customer rates a visit, the owner gets one answer in which to put things right, and the customer may then rate again. Visitors read the three parts side by side, under the average of first impressions, the average of final verdicts, and how many unhappy customers were won back.

An answer that offers a remedy is a promise, with a due day. It stays on the owners' "To put right" until one of them marks it done, and it counts as kept only when the customer says so. People are mailed when it's their turn, and a customer can leave a phone number that only the owners see.

## Trying it
You need Stet, and Node 22.15 or later. Start the server from this folder:

    OWNER_EMAIL=you@example.com OWNER_PASSWORD=a-long-password stet run --watch

1. **Join as a customer.** Open http://127.0.0.1:8081 in a private window, and choose "Write a review" and then "Create an account". Enter ann@example.com, the name Ann and the password another-long-password, and choose "Join". The terminal prints the mail that she'd be sent. Enter its code, and choose "Join" again.
2. **Write a review.** Choose 2 stars, say that you came for "Brakes" and that "They squeak.", and choose "Publish review".
3. **Answer it.** In an ordinary window, open the same address, and sign in as you@example.com with a-long-password. Choose "To answer" and then "Brakes". Choose "Redo the job", give tomorrow as the due day, and write "Bring it back." Choose "Publish answer" and then "Publish it".
4. **Rate again.** Ann's window now shows the answer. Under "Your second word", choose 5 stars and then "Publish second word".
5. **Read the figures.** Choose "Reviews" in either window. First impressions are **2.0**, final verdicts are **5.0**, and **1 of 1** unhappy customer was won back. It also says **Promises kept: 0 of 1**, which turns to 1 of 1 once Ann chooses "Received" on her review.

The server saves all of that in the folder data/, so the figures are these only the first time.

## Working on it
NOTES.md has the rules, and AGENTS.md says where things are. A change has to pass these two commands, and some of the tests need Chromium.

    stet prove --thorough
    stet test --thorough --scripts

## What's proved
These hold for every change that the server can make, including any that's added later:
- Only the customer can give, change or withdraw their rating, and an owner gives none. An answer fixes the first rating, and a second rating isn't taken away.
- Only an owner can answer, and never their own review. An answer is never changed or removed.
- A new answer is a promise just when it offers one of the four remedies, and its due day never changes. Only an owner can mark it done, and only while it's owed. Only the customer can report on it.
- No customer who has joined is disabled or made an owner.
- Only the customer can change a review's contact details. Only an owner can describe the business, or set someone else's name.
- Every new name, subject, first review and answer has something to see in it. Which characters count as invisible is only tested.

These hold for today's calls, so a new call needs its own proof:
- **Saving.** A review, an answer, a second rating and contact details are each saved as typed, and change no other review. A mark or a report changes only its own promise. Each of those is accepted exactly when NOTES.md allows it, unless its screen is out of date or the disk is full. A new review is published under just the name that its page sent.
- **Invitations.** Each is saved with its sender, and the check for expiry refuses it after a week. That its link goes through that check is only tested. Disabling or demoting an owner withdraws their saved invitations.
- **Reading.** Anyone can fetch any review, and gets it as it's saved. Paging gives each review that fits exactly once, newest first. Which reviews fit a search is only tested. "Your reviews", "To answer" and "To put right" each have just the reviews that they should, and a promise's standing is as NOTES.md says.
- **The figures.** Each average counts every review once, and is right to the nearest tenth. The number won back, "Promises kept" and the track record's counts are right too.
- **Privacy.** A review's contact details make no difference to the replies that anyone gets but its customer and the owners. src/privacy.stet proves that of the calls that it lists, and the compiler keeps the others from reading them. Email addresses make no difference to a visitor's or a customer's search.

The proofs don't cover the page, how a call is sent, timing, or a call that panics. They take Stet's store and sign-in on trust.

## What's only checked or tested
Three rules are checked on every save, and aren't proved: a second rating needs an answer, a customer has one review for each day, and only they can change the name on their reviews. The limits on the length of text are checked on every call.

The rest is only tested. That includes all that the page shows and sends, all mail, the rest of accounts, old data, races and crashes. It also includes the step in which the public list fetches the saved reviews and accounts, and what a row of "To answer" or "To put right" says. That only owners see email addresses isn't proved in full, though the compiler limits which files can read one. The owner has said that tests are enough for email privacy, for what a search matches and for the rows of "To answer".

The files whose names end in model.tests compare the whole server with plain lists, on random steps or searches. The scripts in test/ run the built server. The access test prints two notes, which are expected: to_put_right/count is 0 for every customer, and people/set_role never makes an owner.

## Limits
**Reviewers and reviews**
- Only a reviewer's email address is checked, and not that they were a customer. Each address counts as a person, ann+1@example.com included, so an owner with a second address can raise their own figures.
- There's no moderator, and no bar on an abusive reviewer.
- A phone number in a review's own words is public for good once the review is answered.
- Erased contact details may remain on the server's disk and in backups.

**Accounts**
- A customer who joins the business needs another address to be an owner.
- A live invitation holds its address, so that person can join only by accepting it, and can't review if it's to be an owner. It lasts a week, but an owner can keep sending it again.
- An invitation that an earlier release disabled can't be sent again until an owner enables it.
- Once the form for joining asks for its code, it offers no way to get a new one or to correct the address.
- For joining and signing in, a domain's two spellings, such as müller.example and xn--mller-kva.example, are two addresses.

**Searching**
- A search that's typed while signed in is cleared by a reload, and isn't in a copied link.
- Country codes aren't converted, so "+447700900123" doesn't find "07700 900123", though "7700900123" does.
- A search for an address also finds anyone who put it in their contact details, and the list doesn't show whose address it is.
- A domain's two spellings are worked out by lower case and Punycode alone. If a browser rewrote one further, such as "㎏" to "kg" or "。" to ".", search for it as People shows it.

**Mail**
- Mail is given up after about three days without a relay.
- If an unhappy review is withdrawn and written again that day, the owners' one mail leads to the review that's gone. The new one is only in "To answer".
- A second "Not received" within 24 hours is never mailed, and is only in "To put right".
- An invitation's mail doesn't name the business or its sender, and a customer's doesn't say what they're invited to.

**The page**
- A name that ends in U+202E reverses the words after it on that customer's reviews, including the day of the visit.
- A name of 100 letters with no space makes the owner's page for an owed promise far wider than a phone.
- No browser but Chromium has been tested.

**The server**
- The figures and a search read every review. With 1,000 of the longest, test/full_size.mjs took about 15 ms for the figures, 120 to 150 ms for a search, and 30 ms for "To put right".
- The Dockerfile and out/backup, which are described below, haven't been tried.

## Stet's parts
The page uses the starter's look, data_table, dialog, toasts, tabs, menus, relative_time, avatar and icons. It leaves out tooltips, since what a figure means is written beside it, where a phone shows it too. The stars and the bars are drawn by hand, since there's no part for them.

## Putting it online
Stet's pages are experimental.

For a hosting service, run `stet release --verify --target x86_64-linux-gnu` and then `stet deploy docker`, which adds a Dockerfile and out/backup. Ship everything in out/, and give it these settings. `stet doc DEPLOY BACKUPS` has the rest.
- HOST=0.0.0.0 serves other machines, and PORT is 8080 by default. HOSTS lists the names that people call it by, separated by commas, such as notes.example.com or a router's nas.lan or nas.fritz.box. The server refuses any other, apart from an address or a local name such as localhost.
- STET_BEHIND_PROXY=https says that a proxy in front of it handles TLS. With no proxy, as on a local network, set it to `none`. Passwords and cookies then travel unencrypted.
- DATA is the folder that it saves in, which has to be on a disk that lasts. After the first start, set DATA_THERE=1, so that it won't start empty if that disk is missing. Back it up with `out/backup --from FOLDER --to NEW_FOLDER`, and never with cp.
- OWNER_EMAIL and OWNER_PASSWORD add an owner. Use an address that's yours, since its mail can reset the password. If no owner can sign in, a new address adds another. Any owner can invite more, and can demote or disable the rest.
- SMTP is the mail relay's HOST:PORT, and SMTP_LOGIN is user:password@HOST if it needs a login. MAIL_FROM is the sender's address, and SITE_URL is where a mail's links lead. Without mail, nobody can join.
