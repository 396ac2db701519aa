// The detail behind the figures: how the ratings moved, and which remedies worked.
import fields
import ./access
import ./recovery { recovery_of }
import ./scoreboard { final_stars, is_average, scoreboard_of }
import ./state { Remedy, Review, Stars, State }

// How many reviews began with this many stars, and how many ended with them.
pub data StarCount { key stars: Int, first: Int, final: Int }

// What came of answering unhappy reviews with one remedy.
pub data RemedyResult { remedy: Remedy, offered: Int, rated_again: Int, won_back: Int }

pub RemedyResult is fields.Fields

pub data TrackRecord { star_counts: List<StarCount>, remedies: List<RemedyResult> }

export query details(db: State) -> TrackRecord by anyone {
  // This ties the claims below to what the page is sent.
  claim succeeds
    and result.star_counts == star_counts_of(access.every_review(db))
    and result.remedies == remedy_results_of(access.every_review(db))

  reviews = access.every_review(db)
  TrackRecord { star_counts: star_counts_of(reviews), remedies: remedy_results_of(reviews) }
}

// A visitor who adds up either chart gets the front page's count of reviews, and its average.
pub proof fn charts_agree_with_figures(reviews: [Review]) {
  claim if star_counts_of(reviews) returns counts and scoreboard_of(reviews) returns board {
    counts.sum(it => it.first) == board.review_count
      and counts.sum(it => it.final) == board.review_count
      and is_average(board.first_average, counts.sum(it => it.stars * it.first), board.review_count)
      and is_average(board.final_average, counts.sum(it => it.stars * it.final), board.review_count)
  }
}

fn star_counts_of(reviews: [Review]) -> List<StarCount> {
  claim result.map(it => it.stars) == [5, 4, 3, 2, 1]
  claim every row in result {
    row.first == reviews.count(it => it.first.stars == row.stars)
      and row.final == reviews.count(it => final_stars(it) == row.stars)
  }

  claim result.sum(it => it.first) == reviews.size and result.sum(it => it.final) == reviews.size
  claim result.sum(it => it.stars * it.first) == reviews.sum(it => it.first.stars)
  claim result.sum(it => it.stars * it.final) == reviews.sum(it => final_stars(it))

  proof counts_add_up(reviews, it => it.first.stars)
  proof counts_add_up(reviews, it => final_stars(it))
  [5, 4, 3, 2, 1].map(stars => StarCount {
    stars,
    first: reviews.count(review => review.first.stars == stars),
    final: reviews.count(review => final_stars(review) == stars),
  })
}

// Counting the reviews by their stars loses no review, and no star.
proof fn counts_add_up(reviews: [Review], stars_of: fn(Review) -> Stars) {
  claim [5, 4, 3, 2, 1].sum(stars => reviews.count(it => stars_of(it) == stars)) == reviews.size
  claim [5, 4, 3, 2, 1].sum(stars => stars * reviews.count(it => stars_of(it) == stars))
    == reviews.sum(it => stars_of(it))

  if reviews.size > 0 { counts_add_up(reviews[..reviews.size - 1], stars_of) }
}

fn remedy_results_of(reviews: [Review]) -> List<RemedyResult> {
  // Each remedy that has been offered is listed once, however badly it did.
  claim every it in result { it == result_of(reviews, it.remedy) and it.offered > 0 }
  claim every remedy: Remedy {
    if result_of(reviews, remedy) returns row and row.offered > 0 { result.has(row) }
  }

  claim result.all_distinct(it => it.remedy)

  Remedy.all.map(remedy => result_of(reviews, remedy)).filter(it => it.offered > 0)
}

fn result_of(reviews: [Review], remedy: Remedy) -> RemedyResult {
  spec unhappy = reviews.filter(it => it.first.stars <= 2 and it.answer?.remedy == remedy)
  claim result.remedy == remedy and result.offered == unhappy.size
  claim result.rated_again == unhappy.count(it => it.second is not none)
  claim result.won_back == unhappy.count(it => it.second is some(last) and last.stars >= 4)

  // No remedy gets credit for a customer who never came back.
  claim result.won_back <= result.rated_again <= result.offered

  offered = reviews.filter(it => it.answer?.remedy == remedy and recovery_of(it) is not none)
  RemedyResult {
    remedy,
    offered: offered.size,
    rated_again: offered.count(review => review.second is not none),
    won_back: offered.count(review => recovery_of(review) == :won_back),
  }
}
