# Notes

## Open questions
The brief is silent on these. Each says what the app does until the owner decides otherwise.

- **Who is unhappy, and who is won back?** A first rating of 1 or 2 stars is unhappy. It's won back by a second rating of 4 or 5. Three stars is neither.
- **What if one customer has several unhappy reviews?** The brief counts customers, so they count once, and as won back only if every one of those reviews was. The averages count reviews.
- **Can a second rating change?** Yes, since the brief fixes only the first. It's then marked as edited. It can't be taken away.
- **Does an answer have to offer a remedy?** No, it may just explain or say thanks. Any answer fixes the first rating, so any answer also opens the second.
- **Who removes an abusive or false review?** Nobody can, since an owner who could remove reviews could choose their own figures. The owner can only answer it. Nor can they disable its writer, which would take away the second rating, so only the limit of five reviews in 30 days holds an abuser back. The alternatives are a bar on new reviews that leaves the second rating open, or a moderator from outside the business.
- **Is a reviewer really a customer?** All that's checked is their email address. Someone with two addresses, the owner included, can be two people, and ann+1@example.com is a second address. So an owner can make up customers and win them back, or demote a partner to do it. The alternative is a code on each receipt, though the owner would hand those out too.
- **May an owner keep someone from writing a first review?** They can, by disabling an account that has none, even one whose customer has just withdrawn a review to write it again. The page doesn't show that it happened. The alternative is that nobody can be disabled, and an owner who leaves is only demoted.
- **Should a customer be invited at all?** An invitation holds its address. Once the link has expired, after a week, that person can't join or reset a password until an owner invites them again or withdraws it. If they accept, their reviews have the name that the owner typed, until they change it. The alternative is to invite only owners.
- **Do an owner's invitations end when that owner is disabled?** No, so whoever removes an owner should also withdraw any that are for the role of owner.

## Rules that always hold

### Who may see and do what
| | May see | May do |
|-|-|-|
| A visitor | Every review, with its answer and second rating, and all the figures | Join, or sign in |
| A customer | The same, and their own contact details | Write a review, change or withdraw it until it's answered, and then give a second rating |
| An owner | The same, and everyone's email address and contact details | Answer each review once, describe the business, invite people, and disable or make an owner of anyone who has no review |

### Ratings
- Only the customer can give, change or withdraw their rating.
- Once the owner has answered, the first rating is fixed, with its words and its visit, and the review can't be withdrawn.
- There's no second rating until the owner has answered, and once there is one, it stays.
- An owner gives no ratings.
- Nobody can take away a customer's second word. So someone who has a review can't be disabled or made an owner.
- A customer has one review for each day that they visited.
- Only the customer can change the name on their reviews.

### Answers
- Only an owner can answer, and never a review that they wrote before they became one.
- The owner gets one chance: an answer is never changed, replaced or removed.
- An answer is to the review as the owner saw it. If the customer has changed it since, the answer isn't saved.

### Figures
- The average of first impressions counts each review's first rating once.
- The average of final verdicts counts each review once, by its second rating if it has one, and otherwise by its first.
- Ignoring an unhappy customer doesn't hide them. They count among the unhappy whether or not they've been answered.

### Privacy
- The contact details that go with a review are seen only by its customer and the owners, and only the customer can change them.
- Only owners see email addresses.

## Other rules that a user would notice
- A visit has to be from the past year. It can't be on a day that hasn't begun anywhere in the world.
- A customer can write five reviews in 30 days, not counting any that they withdrew.
- A review and an answer each need some words, and a second rating doesn't. Each can have 1,000 characters.
- There's no deadline for an answer or a second rating.
- A rating that has been changed says when, and its earlier version isn't kept.
- Averages are shown to one decimal, with a half rounded up. "Up 1.2" is the difference between the two as they're shown.
- Filters and searches never change the figures. A search finds the reviews that have all of its words, in any part.
- The list has ten reviews to a page, newest first. A link to a later page starts after the review that it names, even if that's been withdrawn, and one that the app doesn't recognize leads to the first page.
- The table of remedies counts unhappy reviews and not customers, so its total can be higher than the page's "won back".
- A review shows its customer's current name, which they can change at any time.
- A customer can erase their contact details at any time, even after the answer.
- The owners are mailed when an unhappy review is written or changed, at most once a day for each customer. So one that's withdrawn and written again that day is only in "To answer". A customer is mailed when they're answered.
- The number beside "Your reviews" counts answered reviews of 3 stars or fewer that have no second rating.
- A customer with an answered review who joins the business needs another address to be an owner.
- If saved data has someone with reviews who is disabled or an owner, they can't rate until an owner enables or demotes them. Their reviews still count.
