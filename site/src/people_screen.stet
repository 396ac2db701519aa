// The owners' list of accounts. For anyone else the query is refused, and they get the error page.
import icons { Icon }
import extra/data_table
import widgets/dialog
import widgets/menus
import ../../src/people { Person }
import ../../src/roles { Role }
import ./layout { Field, Shell }

view PeopleScreen() at "/people" in Shell {
  live everyone = await Server.people.list()

  <title>"People"</title>
  <main class="flow">
    <hgroup>
      <h1>"People"</h1>
      <p>
        "An owner who is disabled can't sign in, and their invitations end. A customer can't be disabled or made an owner, so one who joins the business needs another address."
      </p>
    </hgroup>
    <PeopleTable everyone={@everyone}/>
    <section>
      <h2>"Invite someone"</h2>
      <InvitationForm/>
    </section>
  </main>
}

view PeopleTable(everyone: List<Person>) {
  live columns = [
    data_table.column("name", "Name"),
    data_table.column("email", "Email"),
    data_table.column("role", "Role"),
    data_table.actions_column("Manage"),
  ]
  live table = data_table.table(everyone, person => person.id, @columns, default_sort: "name")

  <div class="stack">
    <data_table.Search table={@table} label="Search people"/>
    <data_table.Table table={@table} label="People">
      view cell(person, field) {
        match field {
          "name" => <PersonName person={person}/>
          "actions" => if not person.allowed.is_empty() { <PersonMenu person={person}/> }
          else => "{@table.cell_text(person, field)}"
        }
      }
    </data_table.Table>
    <data_table.Footer table={@table}/>
  </div>
}

view PersonName(person: Person) {
  "{person.name} "
  if person.is_invited { <span class="badge">"Invited"</span> }
  if person.is_disabled { <span class="badge danger">"Disabled"</span> }
}

view PersonMenu(person: Person) {
  action demote() {
    skip if running

    is_sure = await dialog.confirm(
      "Make {person.email} a customer?",
      detail: "This can't be undone, and it ends any invitations that they've sent. They'll be able to sign in and write reviews, and can't be disabled or made an owner again.",
      accept: "Demote them",
      is_destructive: true,
    )
    if is_sure { await Server.people.set_role(person.id, :customer) }
  }

  <menus.Menu class="ghost icon" aria-label="Manage {person.email}">
    view label() { <Icon name={icons.ellipsis}/> }
    if person.allowed.has(:demote) {
      <menus.MenuItem on.click={demote()}>"Make customer"</menus.MenuItem>
    }
    if person.allowed.has(:disable) {
      <menus.MenuItem on.click={await Server.people.set_disabled(person.id, true)}>
        "Disable"
      </menus.MenuItem>
    }
    if person.allowed.has(:enable) {
      <menus.MenuItem on.click={await Server.people.set_disabled(person.id, false)}>
        "Enable"
      </menus.MenuItem>
    }
    if person.allowed.has(:withdraw_invitation) {
      <menus.MenuItem on.click={await Server.people.withdraw(person.id)}>
        "Withdraw the invitation"
      </menus.MenuItem>
    }
  </menus.Menu>
}

view InvitationForm() {
  <form
    class="card"
    on.submit={
      await Server.people.invite(form)
      form.reset()
    }
  >
    <div class="field-row">
      <Field label="Their name" name="name" required autocomplete="off"/>
      <Field label="Their email" name="email" type="email" required autocomplete="off"/>
      <label>
        "Their role"
        <select name="role">
          for role in Role.all key role { <option value={role}>{role.name}</option> }
        </select>
      </label>
    </div>
    <p class="muted">
      "An owner can answer reviews, and can demote or disable you. An invitation lasts a week. To send it again or change its role, invite the same address."
    </p>
    <footer><button class="primary">"Invite"</button></footer>
  </form>
}
