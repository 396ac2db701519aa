// What it means to be unhappy, and to be won back.
import ./state { Review }

// Where an unhappy review stands, from the worst to the best.
pub type Recovery = not_won_back | awaiting_owner | awaiting_customer | won_back

const most_unhappy_stars = 2
const least_happy_stars = 4

// Returns none if the review didn't begin unhappily.
pub fn recovery_of(review: Review) -> Recovery? {
  claim (result is not none) == (review.first.stars <= 2)
  claim (result == :won_back)
    == (review.first.stars <= 2 and review.second is some(verdict) and verdict.stars >= 4)

  // The owner gets no credit without having answered.
  claim if result == :won_back { review.answer is not none }

  if review.first.stars > most_unhappy_stars { return none }
  if review.answer is none { return :awaiting_owner }
  second = review.second else return :awaiting_customer
  if second.stars >= least_happy_stars { :won_back } else { :not_won_back }
}
