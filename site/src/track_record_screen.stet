// The detail behind the figures, and how they're counted.
import extra/data_table
import ../../src/promise_figures { StandingCount }
import ../../src/standing { PromiseStanding }
import ../../src/track_record { RemedyResult }
import ./layout { Shell }
import ./promise_progress { StandingBadge }
import ./wording

view TrackRecordScreen() at "/track-record" in Shell {
  live record = await Server.track_record.details()
  live promises = await Server.promise_figures.figures()
  live first = @record.star_counts.map(it => Bar { stars: it.stars, reviews: it.first })
  live final = @record.star_counts.map(it => Bar { stars: it.stars, reviews: it.final })
  live longest = @record.star_counts.map(it => max(it.first, it.final)).max() else 0

  <title>"Track record"</title>
  <main class="flow">
    <hgroup>
      <h1>"Track record"</h1>
      <p>"The same reviews, before and after the owner's one chance."</p>
    </hgroup>
    <div class="charts">
      <StarChart title="First impressions" bars={@first} longest={@longest} class="first"/>
      <StarChart title="Final verdicts" bars={@final} longest={@longest} class="final"/>
    </div>
    <section>
      <hgroup>
        <h2>"Which remedies work"</h2>
        <p>"This counts unhappy reviews, so a customer who wrote two is here twice."</p>
      </hgroup>
      <RemedyTable results={@record.remedies}/>
    </section>
    <section>
      <hgroup>
        <h2>"Promises"</h2>
        <p>
          "An answer that offers a remedy by a due day is a promise. Each promise counts once, under the first of these that fits."
        </p>
      </hgroup>
      <StandingCounts counts={@promises.standings}/>
      <p class="muted">
        "“Promises kept” is those that are Kept, out of all that aren't Declined. Answers from before there were due days aren't counted."
      </p>
    </section>
    <section><h2>"How it's counted"</h2><Method/></section>
  </main>
}

data Bar { key stars: Int, reviews: Int }

view StarChart(title: Str, bars: List<Bar>, longest: Int, ...div) {
  <div class="card stack" ...>
    <h2 class="eyebrow">{title}</h2>
    <dl class="chart">
      for bar in bars {
        <div>
          <dt>{bar.stars.with_noun("star", "stars")}</dt>
          <dd>
            <span class="track">
              <span
                class="bar"
                style.width="{(bar.reviews * 100).ceil_div(max(longest, 1))}%"
              ></span>
            </span>
            <span class="number">"{bar.reviews}"</span>
          </dd>
        </div>
      }
    </dl>
  </div>
}

view RemedyTable(results: List<RemedyResult>) {
  live columns = [
    data_table.column("remedy", "Remedy"),
    data_table.column("offered", "Offered"),
    data_table.column("rated_again", "Rated again"),
    data_table.column("won_back", "Won back"),
  ]
  live table = data_table.table(results, it => it.remedy.name, @columns, default_sort: "-offered")

  <data_table.Table
    table={@table}
    label="Remedies"
    empty="No unhappy review has been answered yet."
  >
    view cell(row, field) {
      if field == "remedy" {
        {wording.remedy_name(row.remedy)}
      } else {
        "{@table.cell_text(row, field)}"
      }
    }
  </data_table.Table>
}

table meaning_of(standing: PromiseStanding) -> Str {
  :kept         => "The customer reported “Received”."
  :declined     => "The customer reported “No thanks”."
  :not_received => "The customer reported “Not received”, which the owner can't clear."
  :said_done    => "The owner marked it done, and there's no report."
  :overdue      => "Its due day has ended everywhere, at 12:00 UTC the next day."
  :promised     => "Its due day hasn't passed yet."
}

view StandingCounts(counts: List<StandingCount>) {
  <dl class="standings">
    for count in counts {
      <div>
        <dt><StandingBadge standing={count.standing}/></dt>
        <dd class="count">"{count.promises}"</dd>
        <dd><small class="muted">{meaning_of(count.standing)}</small></dd>
      </div>
    }
  </dl>
}

view Method() {
  <div class="method">
    <div>
      <h3>"Ratings belong to customers"</h3>
      <p>
        "The owner can't change, hide or remove a review. They answer once, and from then on the first rating is fixed."
      </p>
    </div>
    <div>
      <h3>"Each review counts once"</h3>
      <p>
        "Its final verdict is the second rating, whether that's higher or lower. Without one, the first rating stands."
      </p>
    </div>
    <div>
      <h3>"Won back means 4 or 5 stars"</h3>
      <p>
        "Whoever began with 1 or 2 stars was unhappy, answered or not. They're won back once all such reviews of theirs end with 4 or 5."
      </p>
    </div>
    <div>
      <h3>"An address is a person"</h3>
      <p>"Only a reviewer's email address is checked, and not that they were a customer."</p>
    </div>
  </div>
}
