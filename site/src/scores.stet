// The figures at the top of the page.
import ../../src/promise_figures { PromiseFigures }
import ../../src/scoreboard { RecoveryCount, Scoreboard, Tenths }
import ./stars { StarRow }
import ./wording

pub view Scores(board: Scoreboard, promises: PromiseFigures) {
  <div class="scores">
    <div class="score">
      <h2 class="eyebrow">"First impressions"</h2>
      <Average tenths={board.first_average}/>
      <p class="muted">
        if board.review_count == 0 {
          "How customers felt before the owner had a say."
        } else {
          "From {board.review_count.with_noun("review", "reviews")}, before the owner had a say."
        }
      </p>
    </div>
    <div class="score">
      <h2 class="eyebrow">"Final verdicts"</h2>
      <Average tenths={board.final_average}>
        if board.first_average is some(first) and board.final_average is some(final) {
          <Movement tenths={final - first}/>
        }
      </Average>
      <p class="muted">"The same reviews, using the second rating where there is one."</p>
    </div>
    <div class="score">
      <h2 class="eyebrow">"Won back"</h2>
      if board.unhappy == 0 {
        <p class="figure">"–"</p>
        <p class="muted">"No customer has begun with 1 or 2 stars."</p>
      } else {
        <p class="headline">
          <span class="figure">"{board.won_back} of {board.unhappy}"</span>
          if board.unhappy == 1 { "unhappy customer" } else { "unhappy customers" }
        </p>
        <RecoveryCounts counts={board.standings}/>
      }
    </div>
    if promises.not_declined > 0 {
      <div class="promises">
        <h2>"Promises kept: {promises.kept} of {promises.not_declined}"</h2>
        <p class="muted">
          "Only the customer can say that one was kept. "
          <a href="/track-record">"See how they stand"</a>
        </p>
      </div>
    }
  </div>
}

view Average(tenths: Tenths?, children: view()) {
  <p class="headline">
    if tenths is some(average) {
      <span class="figure">{wording.decimal(average)}</span>
      <StarRow tenths={average} aria-label="out of 5 stars"/>
    } else {
      <span class="figure">"–"</span>
    }
    children()
  </p>
}

view Movement(tenths: Int) {
  if tenths > 0 {
    <span class="badge success">"Up {wording.decimal(tenths)}"</span>
  }
  if tenths < 0 {
    <span class="badge danger">"Down {wording.decimal(-tenths)}"</span>
  }
}

view RecoveryCounts(counts: List<RecoveryCount>) {
  live occupied = counts.filter(count => count.customers > 0)

  <div class="shares" aria-hidden="true">
    for count in @occupied {
      <span class="{count.recovery.name}" style.flex-grow="{count.customers}"></span>
    }
  </div>
  <ul class="legend">
    for count in @occupied {
      <li class="{count.recovery.name}">
        "{count.customers} {wording.recovery_name(count.recovery).lower_ascii()}"
      </li>
    }
  </ul>
}
