# Notes

## Open questions
The brief is silent on these. Each says what the app does until the owner decides otherwise.

- **Who is unhappy, and who is won back?** A first rating of 1 or 2 stars is unhappy. It's won back by a second rating of 4 or 5. Three stars is neither.
- **What if one customer has several unhappy reviews?** The brief counts customers, so they count once, and as won back only if every one of those reviews was. The averages count reviews.
- **Can a second rating change?** Yes, since the brief fixes only the first. It's then marked as edited. It can't be taken away.
- **Does an answer have to offer a remedy?** No, it may just explain or say thanks. Any answer fixes the first rating, so any answer also opens the second.
- **Who removes an abusive or false review?** Nobody can, since an owner who could remove reviews could choose their own figures. The owner can answer it, and can disable the account. That also stops its customer from giving or changing a second rating, and the page doesn't show that it happened.
- **Is a reviewer really a customer?** All that's checked is their email address. Someone with two addresses, the owner included, can be two people.

## Rules that always hold

### Who may see and do what
| | May see | May do |
|-|-|-|
| A visitor | Every review, with its answer and second rating, and all the figures | Join, or sign in |
| A customer | The same, and their own contact details | Write a review, change or withdraw it until it's answered, and then give a second rating |
| An owner | The same, and everyone's email address and contact details | Answer each review once, describe the business, invite people, make them owners, and disable accounts |

### Ratings
- Only the customer can give, change or withdraw their rating.
- Once the owner has answered, the first rating is fixed, with its words and its visit, and the review can't be withdrawn.
- There's no second rating until the owner has answered, and once there is one, it stays.
- An owner gives no ratings.
- A customer has one review for each day that they visited.

### Answers
- Only an owner can answer, and never a review that they wrote before they became one.
- The owner gets one chance: an answer is never changed, replaced or removed.
- An answer is to the review as the owner saw it. If the customer has changed it since, the answer isn't saved.

### Figures
- The average of first impressions counts each review's first rating once.
- The average of final verdicts counts each review once, by its second rating if it has one, and otherwise by its first.
- Ignoring an unhappy customer doesn't hide them. They count among the unhappy whether or not they've been answered.

### Privacy
- The contact details that go with a review are seen only by its customer and the owners, and only the customer can change them.
- Only owners see email addresses.
