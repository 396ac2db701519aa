// How many promises were kept, and how many are in each standing.
import server/backend { Now }
import ./access
import ./standing { PromiseStanding, standing_of }
import ./state { Promise, State }

pub data StandingCount { key standing: PromiseStanding, promises: Int }
pub data PromiseFigures { kept: Int, not_declined: Int, standings: List<StandingCount> }

export query figures(db: State, now: Now) -> PromiseFigures by anyone {
  // This ties the claims below to what the page is sent.
  claim succeeds and result == figures_of(access.every_promise(db), now)

  figures_of(access.every_promise(db), now)
}

fn figures_of(promises: [Promise], now: Moment) -> PromiseFigures {
  // Only a customer's own word counts a promise as kept, or takes it out of the total.
  claim result.kept == promises.count(it => it.report?.outcome == :received)
  claim result.not_declined == promises.count(it => it.report?.outcome != :no_thanks)

  // Every promise counts in exactly one standing.
  claim result.standings.map(it => it.standing)
    == [PromiseStanding.kept, :declined, :not_received, :said_done, :overdue, :promised]
  claim every row in result.standings {
    row.promises == promises.count(it => standing_of(it, now) == row.standing)
  }

  claim result.standings.sum(it => it.promises) == promises.size

  standings = promises.map(promise => standing_of(promise, now))
  PromiseFigures {
    kept: standings.count(it => it is :kept),
    not_declined: standings.count(it => it is not :declined),
    standings: PromiseStanding.all.map(standing => StandingCount {
      standing,
      promises: standings.count(it => it == standing),
    }),
  }
}
