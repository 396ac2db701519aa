# Notes

## Open questions
There are none.

## Rules that always hold

### Who may see and do what
| | May see | May do |
|-|-|-|
| A visitor | Every review, with its answer, its promise's standing and its second rating, and all the figures | Join, or sign in |
| A customer | The same, and the contact details on their own reviews | Write a review, change or withdraw it until it's answered, and then give a second rating and report on its promise |
| An owner | What a visitor may, "To answer", "To put right", and everyone's email address and contact details | Answer a review, mark a promise done, describe the business, invite a customer or an owner, disable or demote another owner, and enable anyone who is disabled |

Nobody else sees an email address or a review's contact details. Only its customer can change those details, and they can erase them at any time, even after the answer.

### Accounts
- No owner can stop a customer who has joined from signing in, writing a review or rating again. So a customer can't be disabled or made an owner, with or without a review. Nor can an owner who has a review in old data be disabled.
- Someone becomes an owner only through OWNER_EMAIL, or by accepting an invitation whose mail says that it's to be an owner.
- Demoting a disabled owner enables them. To keep a former owner out, disable them and don't demote them.
- An unaccepted invitation can be withdrawn or sent again, but not disabled. Its role changes only by sending it again, and it belongs to whoever sent it last.
- An unaccepted invitation ends a week after it was last sent, or as soon as its sender is disabled or demoted. Its link then fails, it leaves People, and its address is free. Enabling the sender brings none back.
- An invitation to be an owner that has no known sender is refused, and its link tells the person to ask for it again. It stays on People until it's sent again or ends.

### Ratings
- Only the customer can give, change or withdraw their rating, and an owner gives none.
- Once the owner has answered, the first rating is fixed, with its words and its visit, and the review can't be withdrawn.
- There's no second rating until the owner has answered. Once there is one, it can be changed but not taken away.
- A customer has one review for each day that they visited, and can write five in 30 days, not counting any that they withdrew.
- Only the customer can change the name on their reviews.
- No new review is published under a name that its customer wasn't shown. "Write a review" shows all of it above "Publish review", at any width, and the review is refused if the name has changed since.
- The stars that anyone sees are the stars that were given, in a high-contrast theme too.

### Answers
- Only an owner can answer, and never a review that they wrote before they became one.
- The owner gets one chance: an answer is never changed, replaced or removed.
- An answer is to the review as the owner saw it. If the customer has changed it since, the answer isn't saved.

### Promises
- A promise is a new answer that offers Redo the job, Replacement, Refund or Money off next time, whatever the stars. It needs a due day, which is as final as the answer. No other answer has one, and an answer from before there were promises isn't one.
- A day has passed at 12:00 UTC on the next. A due day can't have passed, or be over 90 days after today in UTC.
- Only the customer gives, changes or takes back their report, which is "Received", "No thanks" or "Not received". Nothing that an owner does makes a promise Kept or Declined, or clears "Not received". So an owner who has a review in old data can't report on its promise until they're demoted.
- "Not received" is refused until the promise has been marked done or its due day has passed. After a new mark it can be reported again. Otherwise, repeating a report changes nothing.
- Every promise has exactly one standing, the first that fits: Kept, Declined or Not received, by the report; Said to be done, if it's been marked; Overdue, if its due day has passed; and Promised.
- A promise is owed while it's Promised or Overdue, or Not received with no mark since that report. It's on "To put right" just then.
- Any owner can mark an owed promise done, except on their own review. One that isn't owed can't be marked, and a mark can't be undone. A mark is refused if its owner hadn't seen the one before.
- No mark or report changes a rating, an answer, an average or who was won back. Reporting and rating again never depend on each other.

### Figures
- Each average counts every review once. First impressions go by its first rating. Final verdicts go by its second if it has one, and otherwise by its first.
- A first rating of 1 or 2 stars is unhappy, whether or not it's been answered. It's won back by a second rating of 4 or 5. Three stars is neither.
- A customer with several unhappy reviews counts once, and as won back only if every one of those was.
- In "Promises kept: K of N", K counts the Kept promises, and N all that aren't Declined. It's left out while N is 0.
- No filter or search changes a figure.

### Searching
- A search finds a review when each of its words is in some part of it. Capitals don't matter, part of a word is enough, and the words may be in different parts.
- The parts are the customer's name, the subject, and the words of both ratings and the answer. The review's contact details, as they read now, and its customer's email address are parts too, but only for someone who may see them. What anyone else finds never depends on them.
- An address is found as it's saved, even if its domain spells nothing, and by both spellings of its domain, such as müller.example and xn--mller-kva.example.
- Every Unicode white space separates a search's words, and default-ignorable characters are skipped. Every character with Unicode's property Dash counts as a hyphen, the minus signs included. The parts are read in the same way, so words that are pasted from a review find it.
- A word is a number if it has a digit, 0 to 9, and otherwise only hyphens, plus signs and round brackets. A number also matches contact details whose digits, with all else left out, contain its digits as one run. That goes for no other part.
- Paging through a search gives each review that it finds exactly once, newest first, however many of its parts match.
- What a signed-in person types into "Search reviews" never goes into the page's address, the browser's history or its storage, and is gone once they sign out or their session ends.

### Saved data
- What an earlier release saved still opens, with every review and figure as before.

## Other rules that a user would notice

### Reviews and answers
- A visit has to be from the past year. It can't be on a day that hasn't begun anywhere in the world.
- A review and an answer each need some words, and a second rating doesn't. Each can have 1,000 characters.
- Wherever blank text is refused, so is text made only of white space, Unicode's default-ignorable characters and U+2800. Text that's already saved stays and blocks nothing, so it can be left as it is while the rest of its form is changed.
- An answer needn't offer a remedy, and may just explain or say thanks. Any answer fixes the first rating and opens the second.
- There's no deadline for an answer or a second rating.
- A rating that has been changed says when, and its earlier version isn't kept.
- A review shows its customer's current name, which they can change at any time. Changing it from "Write a review" keeps what they've typed there, and renames their earlier reviews too.

### Screens
- Averages are shown to one decimal, with a half rounded up. "Up 1.2" is the difference between the two as they're shown.
- The table of remedies counts unhappy reviews and not customers, so its total can be higher than the page's "won back".
- The track record says that only a reviewer's address is checked.
- In a high-contrast theme, a star that isn't lit is an outline, and the parts of the bar under "Won back" have patterns in place of colors.
- The list has ten reviews to a page, newest first. A link to a later page starts after the review that it names, even if that's been withdrawn, and one that the app doesn't recognize leads to the first page.
- Filters, paging, Back and Forward keep a search. A visitor's is in the address, and a link that holds a search works for everyone, until they type another.
- Wherever a promise's answer is shown, so are its standing, its due day, and the dates of its latest mark and current report. Those two dates are in the reader's time zone. Earlier marks and reports aren't kept.
- "To put right" has the earliest due day first, and then the earliest answered.
- The number beside "Your reviews" counts a review once if it's Said to be done, or was marked since its "Not received". It leaves out one that's Promised. Any other counts if it's answered, began with 3 stars or fewer and has no second rating.
- Marking a promise done and demoting an owner each ask first, since neither can be undone.

### Mail
- A customer is mailed when they're answered, with any due day.
- Each mark mails the customer, asking them to report and to consider their second rating. So the mail about a promise doesn't ask for that rating yet.
- The owners are mailed when an unhappy review is written or changed, at most once a day for each customer.
- They're mailed once if a promise is owed as its due day passes, or at the next start if the server was stopped. One that's only owed again later gets no such mail.
- They're also mailed on "Not received", at most once in 24 hours for each promise.
- None of the owners' three mails holds back another. An owner who is disabled, or has yet to accept their invitation, gets none.

### Old data
- An invitation from before senders were saved has no known sender or age. It ends when any owner is disabled or demoted, and at once if one is already disabled. A demotion from before then left no trace, so it ends none. The week counts from the first start that finds it.
- If saved data has someone with reviews who is disabled or an owner, they can't rate until an owner enables or demotes them. Their reviews still count.
