// The people in a scene. Unless a test says otherwise, "ann" has the address ann@example.com, and
// everyone's password is "a-password".
//
// `Server.FILE.NAME(…)` makes the call that the page would. A client's `send` sends it and returns
// the result, or fails as it would on the page. `post_call` returns the whole reply.
import test_tabs { BrowserTab, css }
import server/scenarios { Reply, TestClient, anonymous, as_user, checkpoint }
import ../account
import ../people
import ../reset
import ../roles { Role }
import ./inbox { code_mailed_to, mailed_code }

// ## Joining and signing in

// `relayed_as` is how the mail relay spells the address, if that differs.
pub fn joined(name: Str, email: Str? = none, relayed_as: Str? = none) -> TestClient {
  as_user(name).with_login(join_by_code(name, email, relayed_as))
}

// Asks for a code, and returns the reply to bringing it back, which may be a refusal.
pub fn join_by_code(name: Str, email: Str? = none, relayed_as: Str? = none) -> Reply {
  (address, since) = (Text(email else "{name}@example.com"), checkpoint())
  anonymous().send(Server.account.join(name, address, "a-password", none))
  code = code_mailed_to(relayed_as else address, since)
  anonymous().post_call(Server.account.join(name, address, "a-password", code))
}

// The settings in `play` add an owner, who is `signed_in("owner")`.
pub fn signed_in(name: Str) -> TestClient {
  signing_in = Server.account.sign_in("{name}@example.com", "a-password")
  as_user(name).with_login(anonymous().post_call(signing_in))
}

pub fn join_by_form(tab: BrowserTab, name: Str) {
  tab.click("Create an account")
  tab.type("Email", "{name}@example.com")
  tab.type("Name", name)
  tab.type("Password", "a-password")
  since = checkpoint()
  tab.click("Join")
  tab.type("Code", mailed_code(name, since))
  tab.click("Join")
}

pub fn sign_in_by_form(tab: BrowserTab, name: Str, password: Str) {
  tab.type("Email", "{name}@example.com")
  tab.type("Password", password)
  tab.click("Sign in")
}

// ## Invitations

// Returns someone who has accepted the owner's invitation, and their account's id.
pub fn invited(name: Str, role: Role = :customer, shown_as: Str? = none) -> (TestClient, Text) {
  owner = signed_in("owner")
  expect link_works(send_invitation(owner, name, role, shown_as))
  (signed_in(name), id_of(owner, name))
}

// Returns the code in the link that they're mailed. `shown_as` is the name that the sender gives
// them, if that isn't the one in their address.
pub fn send_invitation(sender: TestClient, name: Str, role: Role, shown_as: Str? = none) -> Text {
  since = checkpoint()
  sender.send(Server.people.invite(shown_as else name, "{name}@example.com", role))
  mailed_code(name, since)
}

// Tries to accept an invitation.
pub fn link_works(code: Str) -> Bool {
  anonymous().send(Server.reset.set_password(code, "a-password")) catch refusal {
    expect refusal.code == "bad-link"
    return false
  }

  true
}

// ## The list of people

pub fn id_of(owner: TestClient, name: Str) -> Text {
  everyone = owner.send(Server.people.list())
  copy (everyone.first_where(it => it.email == "{name}@example.com") else panic("not listed")).id
}

pub fn names_on_people() -> List<Text> {
  signed_in("owner").send(Server.people.list()).map(person => copy person.name).sorted()
}

pub fn signs_in_as_owner(name: Str) -> Bool {
  signed_in(name).send(Server.account.me())?.is_owner else panic("they couldn't sign in")
}

pub fn choose(office: BrowserTab, name: Str, item: Str) {
  office.click("Manage {name}@example.com")
  office.click(item)
}

// Returns what People offers to do to someone.
pub fn offers(office: BrowserTab, name: Str) -> List<Text> {
  expect office.is_visible("{name}@example.com")
  if not office.is_visible("Manage {name}@example.com") { return [] }
  office.click("Manage {name}@example.com")
  items = office.texts(css("[role=menuitem]"))
  office.press("escape")
  items
}
