// What it means to be unhappy, and to be won back.
import ./state { Rating, Review }

// How far an unhappy review has been put right, from the worst to the best.
pub type Recovery = not_won_back | awaiting_owner | awaiting_customer | won_back

const most_unhappy_stars = 2
const least_happy_stars = 4

pub fn is_happy(rating: Rating) -> Bool { rating.stars >= least_happy_stars }

// Returns none if the review didn't begin unhappily.
pub fn recovery_of(review: Review) -> Recovery? {
  claim (result is not none) == (review.first.stars <= 2)
  claim (result == :won_back)
    == (review.first.stars <= 2 and review.second is some(verdict) and verdict.stars >= 4)

  claim (result == :not_won_back)
    == (review.first.stars <= 2 and review.second is some(verdict) and verdict.stars <= 3)
  claim (result == :awaiting_owner) == (review.first.stars <= 2 and review.answer is none)

  // The owner gets no credit without having answered.
  claim if result == :won_back { review.answer is not none }

  if review.first.stars > most_unhappy_stars { return none }
  if review.answer is none { return :awaiting_owner }
  second = review.second else return :awaiting_customer
  if is_happy(second) { :won_back } else { :not_won_back }
}

// Each unhappy customer's recovery, by their id. That's the worst of their unhappy reviews.
pub fn unhappy_customers(reviews: [Review]) -> Map<Text, Recovery> {
  claim every id: Text {
    result.has(id) == any it in reviews { it.customer_id == id and it.first.stars <= 2 }
  }

  claim every id, worst in result {
    (worst == :won_back) == every it in reviews {
      if it.customer_id == id and it.first.stars <= 2 {
        it.second is some(last) and last.stars >= 4
      }
    }
  }

  // Each has the recovery of one of their reviews, and none of their reviews has a worse one.
  claim every id, worst in result {
    any it in reviews { it.customer_id == id and recovery_of(it) == worst }
  }

  claim every it in reviews {
    if recovery_of(it) is some(recovery) {
      result.get(it.customer_id) is some(worst) and merit(worst) <= merit(recovery)
    }
  }

  var customers = Map<Text, Recovery>()
  for review in reviews {
    recovery = recovery_of(review) else continue
    so_far = customers.get(review.customer_id) else Recovery.won_back
    customers[review.customer_id] = if Int(recovery) < Int(so_far) { recovery } else { so_far }
  }

  customers
}

// The code goes by the order of Recovery's cases, so this would notice if they were rearranged.
spec fn merit(recovery: Recovery) -> Int {
  match recovery {
    :not_won_back => 0
    :awaiting_owner => 1
    :awaiting_customer => 2
    :won_back => 3
  }
}
