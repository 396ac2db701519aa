// The figures at the top of the page. They're worked out from the reviews each time, so there's no
// saved total that could drift.
import ./access
import ./recovery { Recovery, unhappy_customers }
import ./state { Review, Stars, State }

// An average in tenths of a star, so 37 is 3.7 stars.
pub type Tenths = Int

// How many unhappy customers have this recovery.
pub data RecoveryCount { key recovery: Recovery, customers: Int }

// The averages are none while there are no reviews.
pub data Scoreboard {
  review_count: Int,
  first_average: Tenths?,
  final_average: Tenths?,
  unhappy: Int,
  won_back: Int,

  // The breakdown under "Won back". Elsewhere a standing is a promise's, but callers read this
  // name.
  standings: List<RecoveryCount>,
}

export query figures(db: State) -> Scoreboard by anyone {
  // This ties the claims below to what the page is sent.
  claim succeeds and result == scoreboard_of(access.every_review(db))

  scoreboard_of(access.every_review(db))
}

pub fn scoreboard_of(reviews: [Review]) -> Scoreboard {
  claim result.review_count == reviews.size
  claim is_average(result.first_average, reviews.sum(it => it.first.stars), reviews.size)
  claim is_average(
    result.final_average,
    reviews.sum(it => if it.second is some(second) { second.stars } else { it.first.stars }),
    reviews.size,
  )
  claim result.unhappy == unhappy_customers(reviews).size
  claim result.won_back == unhappy_customers(reviews).values().count(it => it == :won_back)

  // Answering earns the business nothing. Only a customer's second rating can lift the average.
  claim if every it in reviews { it.second is none } {
    result.final_average == result.first_average and result.won_back == 0
  }

  claim result.won_back <= result.unhappy

  // The breakdown has each recovery once, with the customers who have it.
  claim result.standings.map(it => it.recovery)
    == [Recovery.won_back, :awaiting_customer, :awaiting_owner, :not_won_back]
  claim every row in result.standings {
    row.customers == unhappy_customers(reviews).values().count(it => it == row.recovery)
  }

  // So it agrees with the two figures above it, and no unhappy customer is hidden or shown twice.
  claim result.standings.sum(it => it.customers) == result.unhappy
  claim result.standings.has(RecoveryCount { recovery: :won_back, customers: result.won_back })

  customers = unhappy_customers(reviews).values()
  Scoreboard {
    review_count: reviews.size,
    first_average: average(reviews.sum(review => review.first.stars), reviews.size),
    final_average: average(reviews.sum(review => final_stars(review)), reviews.size),
    unhappy: customers.size,
    won_back: customers.count(it => it is :won_back),
    standings: Recovery.all.reversed().map(recovery => RecoveryCount {
      recovery,
      customers: customers.count(it => it == recovery),
    }),
  }
}

pub fn final_stars(review: Review) -> Stars {
  claim result == if review.second is some(second) { second.stars } else { review.first.stars }

  review.second?.stars else review.first.stars
}

fn average(total: Int, count: Size) -> Tenths? {
  claim if total >= 0 { is_average(result, total, count) }

  if count == 0 { return none }
  (total * 20 + count) / (count * 2)
}

// Whether `tenths` is the nearest tenth to total / count, with a half rounded up.
pub spec fn is_average(tenths: Tenths?, total: Int, count: Int) -> Bool {
  shown = tenths else return count == 0
  (shown * 2 - 1) * count <= total * 20 < (shown * 2 + 1) * count
}
