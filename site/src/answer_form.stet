// Where the owner writes their one answer.
import calls
import time
import widgets/dialog
import widgets/toasts
import ../../share/remedies { is_promise }
import ../../src/answers
import ../../src/feed { Opening }
import ../../src/state { NewWords, Remedy }
import ./layout { Field }
import ./wording

pub view AnswerForm(customer: Str, opening: Opening) {
  var needs_due_day = false
  live decision = calls.deciding_on(opening)

  action publish(remedy: Remedy, words: NewWords, due: time.Date?) {
    skip if running

    is_sure = await dialog.confirm(
      "Publish your one answer?",
      detail: "You can't change it or add to it afterward.",
      accept: "Publish it",
      decline: "Keep writing",
    )
    if not is_sure { return }
    await Server.answers.send(@decision.seen, remedy, words, due)
    toasts.show("Your answer is published.", kind: :success)
  }

  <form class="card" on.submit={publish(form)}>
    <hgroup>
      <h2>"Your one answer"</h2>
      <p>
        "It's public, and it's final. It fixes the first rating, and lets {customer} give a second."
      </p>
    </hgroup>
    <fieldset name="remedy">
      <legend>"What are you offering?"</legend>
      <div class="remedies">
        for remedy in Remedy.all key remedy {
          <label>
            <input
              type="radio"
              name="remedy"
              value={remedy.name}
              required
              on.change={@needs_due_day = is_promise(remedy)}
            />
            {wording.remedy_name(remedy)}
          </label>
        }
      </div>
    </fieldset>
    if @needs_due_day {
      <div class="due">
        <Field label="Due day" name="due" type="date" required/>
        <small class="muted">
          "This is a promise. Everyone will see the day, and whether you kept it."
        </small>
      </div>
    }
    <div><label>"Your words" <textarea name="words" required></textarea></label></div>
    <footer><button class="primary">"Publish answer"</button></footer>
  </form>
}
