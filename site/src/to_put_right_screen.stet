// The owners' list of the promises that are owed.
import icons { Icon }
import locale
import extra/data_table
import ../../src/promises { LatestMark }
import ../../src/to_put_right { OwedPromise }
import ./layout { Shell }
import ./promise_forms { MarkButton }
import ./promise_progress { StandingBadge }
import ./wording

view ToPutRightScreen() at "/to-put-right" in Shell {
  live owed = await Server.to_put_right.list()

  <title>"To put right"</title>
  <main class="flow">
    <hgroup>
      <h1>"To put right"</h1>
      <p>"Mark each promise once it's done. It counts as kept when the customer says so."</p>
    </hgroup>
    if @owed.is_empty() {
      <div class="empty">
        <Icon name={icons.heart_handshake}/>
        <h2>"Nothing to put right"</h2>
        <p>"A promise is here for as long as it's owed."</p>
      </div>
    } else {
      <OwedTable owed={@owed}/>
    }
  </main>
}

view OwedTable(owed: List<OwedPromise>) {
  live columns = [
    data_table.column("subject", "Promise", cell_class: "wrap"),
    data_table.column("customer", "Customer", cell_class: "wrap"),
    data_table.column("due", "Due"),
    data_table.column("standing", "Standing"),
    data_table.actions_column("Mark done", width: 124),
  ]

  // Ties stay as they came, which is the earliest answered first.
  live table = data_table.table(owed, it => it.id, @columns, default_sort: "due")

  <data_table.Table table={@table} label="Promises to put right">
    view cell(row, field) {
      match field {
        "subject" => <div class="review">
          <a class="row-link" href="/reviews/{row.id}">{row.subject}</a>
          <span>{wording.remedy_name(row.remedy)}</span>
        </div>
        "customer" => <div class="customer">
          <span>{row.customer}</span>
          <small class="muted">
            if row.contact.is_empty() { "No contact details" } else { {row.contact} }
          </small>
        </div>
        "due" => "{locale.date(row.due)}"
        "standing" => <StandingBadge standing={row.standing}/>
        "actions" => if row.may_mark {
          <MarkButton
            key={row.id}
            customer={row.customer}
            latest={LatestMark { review_id: row.id, at: row.marked_at }}
            class="small"
            aria-label="Mark done: {row.subject}, for {row.customer}"
          />
        }
        else => "{@table.cell_text(row, field)}"
      }
    }
  </data_table.Table>
  <data_table.Footer table={@table}/>
}
