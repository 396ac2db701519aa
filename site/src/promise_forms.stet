// Marking a promise done.
import calls
import widgets/dialog
import widgets/toasts
import ../../src/promises { LatestMark }

pub view MarkButton(customer: Str, latest: LatestMark, ...button) {
  live decision = calls.deciding_on(latest)

  action mark() {
    skip if running

    is_sure = await dialog.confirm(
      "Mark the promise to {customer} done?",
      detail: "This can't be undone. They'll be mailed, and asked whether they received it.",
      accept: "Mark it done",
      decline: "Not yet",
    )
    if not is_sure { return }
    await Server.promises.mark_done(@decision.seen)
    toasts.show("Marked done.", kind: :success)
  }

  <button on.click={mark()} ...>"Mark done"</button>
}

pub view MarkPanel(customer: Str, latest: LatestMark) {
  <div class="card prompt">
    <p>"This promise is still owed. It counts as kept once {customer} says that they received it."</p>
    <MarkButton customer={customer} latest={latest} class="primary"/>
  </div>
}
