// Marking a promise done, and reporting on it.
import calls
import widgets/dialog
import widgets/toasts
import ../../src/promises { LatestMark }
import ../../src/state { Outcome }
import ./wording

pub view MarkButton(customer: Str, latest: LatestMark, ...button) {
  live decision = calls.deciding_on(latest)

  action mark() {
    skip if running

    is_sure = await dialog.confirm(
      "Mark the promise to {customer} done?",
      detail: "This can't be undone. They'll be mailed, and asked whether they received it.",
      accept: "Mark it done",
      decline: "Not yet",
    )
    if not is_sure { return }
    await Server.promises.mark_done(@decision.seen)
    toasts.show("Marked done.", kind: :success)
  }

  <button on.click={mark()} ...>"Mark done"</button>
}

pub view MarkPanel(customer: Str, latest: LatestMark) {
  <div class="card prompt">
    <p>
      "This promise is still owed. It counts as kept once {customer} says that they received it."
    </p>
    <MarkButton customer={customer} latest={latest} class="primary"/>
  </div>
}

pub view ReportPanel(id: Text, given: Outcome?, offered: List<Outcome>) {
  <div class="card stack report">
    <hgroup>
      <h2>"Did you get what you were promised?"</h2>
      <p aria-live="polite">
        match given {
          some(outcome)
            if offered.has(
              outcome
            ) => "The owner has marked it done since your report, so please report again."
          some(outcome) => "You reported “{wording.outcome_name(outcome)}”."
          none => "Your report is public. You can change it or take it back."
        }
      </p>
    </hgroup>
    <div class="row">
      for outcome in Outcome.all key outcome {
        <button
          disabled={not offered.has(outcome)}
          on.click={await Server.promises.report(id, outcome)}
        >
          {wording.outcome_name(outcome)}
        </button>
      }
      if given is not none {
        <button class="ghost" on.click={await Server.promises.report(id, none)}>
          "Take back report"
        </button>
      }
    </div>
    if given != :not_received and not offered.has(:not_received) {
      <small class="muted">
        "You can report “Not received” once it's marked done, or its due day has passed."
      </small>
    }
  </div>
}
