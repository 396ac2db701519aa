// Writing a review, and changing or withdrawing it before the owner has answered.
import calls
import editing { Draft }
import locale
import router
import widgets/dialog
import widgets/toasts
import ../../src/access { Action }
import ../../src/account { UserName }
import ../../src/feed { Opening }
import ../../src/first_word { FirstWord }
import ./account_screen { NameForm }
import ./layout { Field }
import ./stars { StarPicker }

pub view NewReviewForm(name: UserName) {
  var today = locale.local_date(Clock.now())
  var draft = Draft<FirstWord>.blank().preset((edit new) => {
    if @today is some(today) { new.day.set(today) }
  })

  var is_renaming = false

  <form
    class="card"
    edits={edit @draft}
    key="new"
    on.submit={
      id = await Server.first_word.write(name, form)
      form.reset()
      toasts.show("Thank you. Your review is published.", kind: :success)
      router.push("/reviews/{id}")
    }
  >
    <FirstWordFields draft={edit @draft}/>
    <div class="prompt">
      <p>"This will be published as " <bdi class="published-name">{name}</bdi></p>
      <button type="button" on.click={@is_renaming = true}>"Change your name"</button>
    </div>
    <p class="muted">
      "Anyone can read this, with your name. You can change or withdraw it until the owner answers, and after that it's fixed."
    </p>
    <footer><button class="primary">"Publish review"</button></footer>
  </form>

  // This is modal, so that nobody publishes with a new name typed and not yet saved.
  if @is_renaming {
    <dialog.Dialog aria-label="Change your name" on.close={@is_renaming = false}>
      <h2>"Change your name"</h2>
      <NameForm name={name} on.saved={@is_renaming = false}>
        <button type="button" on.click={@is_renaming = false}>"Cancel"</button>
      </NameForm>
    </dialog.Dialog>
  }
}

// An open editor stays if the owner answers meanwhile, so that the customer keeps what they typed
// and is told why it can't be saved.
pub view FirstWordPanel(opening: Opening, allowed: List<Action>) {
  live decision = calls.deciding_on(opening)
  var is_editing = false

  if @is_editing {
    <FirstWordEditor opening={opening} on.close={@is_editing = false}/>
  } else if allowed.has(:withdraw) {
    <div class="card prompt">
      <p>"This review is yours to change until the owner answers."</p>
      if allowed.has(:revise) {
        <button on.click={@is_editing = true}>"Change review"</button>
      }
      <button
        class="ghost"
        on.click={
          if await dialog.confirm(
            "Withdraw your review?",
            accept: "Withdraw it",
            is_destructive: true,
          ) {
            await Server.first_word.withdraw(@decision.seen)
            toasts.show("Your review has been withdrawn.")
            router.replace("/")
          }
        }
      >
        "Withdraw"
      </button>
    </div>
  }
}

fn first_word_of(opening: Opening) -> FirstWord {
  Opening { visit, first, .. } = opening
  FirstWord { subject: visit.subject, day: visit.day, stars: first.stars, words: first.words }
}

view FirstWordEditor(opening: Opening, on.close) {
  var draft = Draft.of(first_word_of(opening))

  <form
    class="card"
    edits={edit @draft}
    key={opening.id}
    on.submit={
      await Server.first_word.revise(opening.id, form)
      on.close()
    }
  >
    <h2>"Change your review"</h2>
    <FirstWordFields draft={edit @draft}/>
    <footer>
      <button type="button" on.click={on.close()}>"Cancel"</button>
      <button class="primary">"Save changes"</button>
    </footer>
  </form>
}

view FirstWordFields(edit draft: Draft<FirstWord>) {
  <StarPicker label="How was it?" stars={edit @draft.stars}/>
  <div class="field-row">
    <Field label="What did you come for?" value={edit @draft.subject} required/>
    <Field label="Day of your visit" type="date" value={edit @draft.day} required/>
  </div>
  <div>
    <label>"What happened?" <textarea value={edit @draft.words} required></textarea></label>
  </div>
}
