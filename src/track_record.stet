// The detail behind the figures: how the ratings moved, and which remedies worked.
import fields
import ./access
import ./recovery { recovery_of }
import ./scoreboard { final_stars }
import ./state { Remedy, Review, State }

// How many reviews began with this many stars, and how many ended with them.
pub data StarCount { key stars: Int, first: Int, final: Int }

// What came of answering unhappy reviews with one remedy.
pub data RemedyResult { remedy: Remedy, offered: Int, rated_again: Int, won_back: Int }

pub RemedyResult is fields.Fields

pub data TrackRecord { star_counts: List<StarCount>, remedies: List<RemedyResult> }

export query details(db: State) -> TrackRecord by anyone {
  reviews = access.every_review(db)
  TrackRecord {
    star_counts: [5, 4, 3, 2, 1].map(stars => count_stars(reviews, stars)),
    remedies: Remedy.all.map(remedy => result_of(reviews, remedy)).filter(it => it.offered > 0),
  }
}

fn count_stars(reviews: [Review], stars: Int) -> StarCount {
  StarCount {
    stars,
    first: reviews.count(review => review.first.stars == stars),
    final: reviews.count(review => final_stars(review) == stars),
  }
}

fn result_of(reviews: [Review], remedy: Remedy) -> RemedyResult {
  offered = reviews.filter(it => it.answer?.remedy == remedy and recovery_of(it) is not none)
  RemedyResult {
    remedy,
    offered: offered.size,
    rated_again: offered.count(review => review.second is not none),
    won_back: offered.count(review => recovery_of(review) == :won_back),
  }
}
