// How many promises were kept, and how many are in each standing.
import server/backend { Now }
import ./access
import ./standing { PromiseStanding, standing_of }
import ./state { Promise, State }

pub data StandingCount { key standing: PromiseStanding, promises: Int }
pub data PromiseFigures { kept: Int, not_declined: Int, standings: List<StandingCount> }

export query figures(db: State, now: Now) -> PromiseFigures by anyone {
  figures_of(access.every_promise(db), now)
}

fn figures_of(promises: [Promise], now: Moment) -> PromiseFigures {
  standings = promises.map(promise => standing_of(promise, now))
  PromiseFigures {
    kept: standings.count(it => it is :kept),
    not_declined: standings.count(it => it is not :declined),
    standings: PromiseStanding.all.map(standing => StandingCount {
      standing,
      promises: standings.count(it => it == standing),
    }),
  }
}
