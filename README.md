# Reviews With a Second Word

A review page for one small business. A customer rates a visit, the owner gets one answer in which to put things right, and the customer may then rate again. Visitors read the three parts side by side, under the average of first impressions, the average of final verdicts, and how many unhappy customers were won back.

There's also a track record of which remedies worked, a list of what waits for each person, mail when it's their turn, and a private place for a customer's phone number. NOTES.md has the rules, and the questions that the brief left open.

## Starting it

    OWNER_EMAIL=you@example.com OWNER_PASSWORD=a-long-password stet run --watch

Open http://127.0.0.1:8081, sign in as that owner, and describe your business. To be a customer, create an account in a private window. `stet run` prints the code that it would mail you. This and the tests need Node 22.15 or later.

    stet prove --thorough
    stet test --thorough --scripts

Start reading at src/state.stet, which has the data and the rules, and src/access.stet, which says who may see and do what. The other files in src/ export what the screens in site/src/ call.

## What's proved
These hold for every change that the server can make:
- Only the customer can give, change or withdraw their rating, and an owner gives none.
- Once the owner has answered, the first rating, its words and its visit are fixed, and the review stays.
- Only an owner can answer, and never their own review. An answer is never changed or removed.
- A second rating isn't taken away.
- Only the customer can change a review's contact details, and they go when it does.

These hold for any reviews at all:
- Each average that the server works out counts every saved review exactly once, and is right to the nearest tenth. The final one uses the second rating where there is one, and otherwise the first.
- Each customer who began with 1 or 2 stars counts once as unhappy, and as won back just when all such reviews of theirs ended with 4 or 5.
- While there are no second ratings, the two averages are equal and nobody is won back, whatever the owner has answered.
- The check of who may act on a review lets in everyone that it should. That what they typed is then saved is only tested.
- One function can look inside contact details, and it does so only for the review's customer or an owner. That no other reply hints at them is only tested.

The proofs take Stet's store and sign-in on trust.

## What's checked or only tested
Four rules are checked on every save: a second rating needs an answer, a customer has one review for each day, only an owner describes the business, and only an owner sets someone else's name.

The rest is only tested. That's all that the page shows, the track record, the breakdown of those who weren't won back, search, mail, accounts, the privacy of email addresses, the limits on dates and pace, and what happens with old screens, races, lost replies and crashes.

The figures and the search read every review. test/full_size.mjs runs the built server with 1,000 of the longest, where they took about 15 ms and 50 ms.

## Stet's parts
The page uses the starter's look, data_table, dialog, toasts, tabs, menus, relative_time, avatar and icons. It leaves out tooltips, since what a figure means is written beside it, where a phone shows it too. The stars and the bars are drawn by hand, since there's no part for them.

## Putting it online
Stet's pages are experimental.

For a hosting service, run `stet release --verify --target x86_64-linux-gnu` and then `stet deploy docker`, which adds a Dockerfile and out/backup. Ship everything in out/, and give it these settings. `stet doc DEPLOY BACKUPS` has the rest.
- HOST=0.0.0.0 serves other machines, and PORT is 8080 by default. HOSTS lists the names that people call it by, separated by commas, such as notes.example.com or a router's nas.lan or nas.fritz.box. The server refuses any other, apart from an address or a local name such as localhost.
- STET_BEHIND_PROXY=https says that a proxy in front of it handles TLS. With no proxy, as on a local network, set it to `none`. Passwords and cookies then travel unencrypted.
- DATA is the folder that it saves in, which has to be on a disk that lasts. After the first start, set DATA_THERE=1, so that it won't start empty if that disk is missing. Back it up with `out/backup --from FOLDER --to NEW_FOLDER`, and never with cp.
- OWNER_EMAIL and OWNER_PASSWORD add an owner. Use an address that's yours, since its mail can reset the password. If no owner can sign in, a new address adds another. Any owner can invite more, and can demote or disable the rest.
- SMTP is the mail relay's HOST:PORT, and SMTP_LOGIN is user:password@HOST if it needs a login. MAIL_FROM is the sender's address, and SITE_URL is where a mail's links lead. Without mail, nobody can join.
