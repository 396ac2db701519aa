// The owner's list of the reviews that have no answer yet.
import icons { Icon }
import extra/data_table
import widgets/relative_time { RelativeTime }
import ../../src/turns { WaitingReview }
import ./layout { Shell }
import ./stars { StarRow }

view ToAnswerScreen() at "/to-answer" in Shell {
  live waiting = await Server.turns.to_answer()

  <title>"To answer"</title>
  <main class="flow">
    <hgroup>
      <h1>"To answer"</h1>
      <p>"An unhappy customer counts in your figures whether or not you answer."</p>
    </hgroup>
    if @waiting.is_empty() {
      <div class="empty">
        <Icon name={icons.inbox}/>
        <h2>"Nobody is waiting"</h2>
        <p>"New reviews appear here as they're written."</p>
      </div>
    } else {
      <WaitingTable waiting={@waiting}/>
    }
  </main>
}

view WaitingTable(waiting: List<WaitingReview>) {
  live columns = [
    data_table.column("subject", "Review", cell_class: "wrap"),
    data_table.column("stars", "Rating"),
    data_table.column("customer", "Customer"),
    data_table.column("written_at", "Written"),
  ]

  // Ties stay as they came, which is oldest first. A second sort would number the headings.
  live table = data_table.table(waiting, it => it.id, @columns, default_sort: "stars")

  <data_table.Table table={@table} label="Reviews to answer">
    view cell(review, field) {
      match field {
        "subject" => <div>
          <a class="row-link" href="/reviews/{review.id}">{review.subject}</a>
          <small class="excerpt muted">{review.words}</small>
        </div>
        "stars" => <StarRow tenths={review.stars * 10} aria-label="{review.stars} of 5 stars"/>
        "written_at" => <RelativeTime at={review.written_at} is_past={true}/>
        else => "{@table.cell_text(review, field)}"
      }
    }
  </data_table.Table>
  <data_table.Footer table={@table}/>
}
