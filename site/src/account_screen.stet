// A user's own account.
import editing { Draft }
import widgets/toasts
import ../../share/visible { is_visible, message_for_blank }
import ../../src/account { UserName }
import ./layout { Field, Shell }

view AccountScreen() at "/account" in Shell {
  live name = await Server.account.my_name()

  <title>"Your account"</title>
  <main class="flow narrow">
    <h1>"Your account"</h1>
    <NameForm name={@name} class="card"/>
    <PasswordForm/>
  </main>
}

const enter_name = message_for_blank<UserName>()

// `children` go before its button.
pub view NameForm(name: UserName, on.saved, children: view(), ...form) {
  var draft = Draft.of(name)

  // The server refuses this too, but can't point at the field of a draft that isn't a record.
  live problem = if @draft.text() != name and not is_visible(@draft.text()) {
    enter_name
  } else {
    ""
  }

  <form
    edits={edit @draft}
    key="name"
    on.submit={
      await Server.account.rename(form)
      toasts.show("Your name has been changed.", kind: :success)
      on.saved()
    }
    ...
  >
    <Field label="Name" value={edit @draft} form-problem={@problem} required autocomplete="name"/>
    <p class="muted">"This is shown with all of your reviews. Initials will do."</p>
    <footer>children()<button>"Change name"</button></footer>
  </form>
}

view PasswordForm() {
  <form
    class="card"
    on.submit={
      await Server.account.change_password(form)
      form.reset()
      toasts.show("Your password has been changed.", kind: :success)
    }
  >
    <Field
      label="Current password"
      name="old_password"
      type="password"
      required
      autocomplete="current-password"
    />
    <Field
      label="New password"
      name="new_password"
      type="password"
      required
      autocomplete="new-password"
    />
    <footer><button>"Change password"</button></footer>
  </form>
}
