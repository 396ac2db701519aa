// Giving a second rating, and changing it.
import editing { Draft }
import widgets/toasts
import ../../src/second_word { SecondWord }
import ../../src/state { Rating }
import ./stars { StarPicker }

pub view SecondWordPanel(id: Text, given: Rating?) {
  var is_editing = false

  match given {
    none => <NewSecondWordForm id={id}/>
    some(second) if @is_editing => <SecondWordEditor
      id={id}
      second={second}
      on.close={@is_editing = false}
    />
    some(_) => <div class="card prompt">
      <p>"Your second rating is the one that counts in the final average."</p>
      <button on.click={@is_editing = true}>"Change second rating"</button>
    </div>
  }
}

view NewSecondWordForm(id: Text) {
  var draft = Draft<SecondWord>.blank()

  <form
    class="card"
    edits={edit @draft}
    key={id}
    on.submit={
      await Server.second_word.give(id, form)
      toasts.show("Thank you. Your second word is published.", kind: :success)
    }
  >
    <hgroup>
      <h2>"Your second word"</h2>
      <p>"There's no deadline, so you can wait to see whether the owner keeps their word."</p>
    </hgroup>
    <SecondWordFields draft={edit @draft}/>
    <footer><button class="primary">"Publish second word"</button></footer>
  </form>
}

view SecondWordEditor(id: Text, second: Rating, on.close) {
  var draft = Draft.of(SecondWord { stars: second.stars, words: second.words })

  <form
    class="card"
    edits={edit @draft}
    key={id}
    on.submit={
      await Server.second_word.revise(id, form)
      on.close()
    }
  >
    <h2>"Change your second rating"</h2>
    <SecondWordFields draft={edit @draft}/>
    <footer>
      <button type="button" on.click={on.close()}>"Cancel"</button>
      <button class="primary">"Save changes"</button>
    </footer>
  </form>
}

view SecondWordFields(edit draft: Draft<SecondWord>) {
  <StarPicker label="How do you feel about it now?" stars={edit @draft.stars}/>
  <div>
    <label>"What happened next? (optional)" <textarea value={edit @draft.words}></textarea></label>
  </div>
}
