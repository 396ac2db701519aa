// Takes random steps with accounts and invitations on the whole server. After each one, it compares
// People, and who can sign in, with a plain list that's kept by the rules in NOTES.md.
import calls { ExportCall }
import server/scenarios { checkpoint, kill, start, wait }
import ./account
import ./helpers/accounts { id_of, join_by_code, link_works, signed_in }
import ./helpers/inbox { mailed_code }
import ./main { play }
import ./people
import ./roles { Role }

type Name = bob | cy | di

// `by` is none for the first owner, whom nobody here removes.
data Step { by: Name?, act: Act, target: Name }
type Steps = List<Step> where it.size <= 12

type Act =
  | invite(Role)
  | withdraw
  | disable
  | enable
  | set_role(Role)
  | accept
  | join
  | restart
  | wait_four_days

data PlainInvitation { sender: Name?, days_old: Int = 0 }
data PlainAccount { role: Role, is_disabled: Bool = false, invitation: PlainInvitation? = none }

// `links` has the codes that each person has been mailed and hasn't tried, oldest first.
type Model { accounts: Map<Name, PlainAccount> = Map(), links: Map<Name, List<Text>> = Map() }

// These leave a second owner, and an invitation from each of the two, sent four days apart.
const opening_steps: List<Step> = [
  Step { by: none, act: :invite(:owner), target: :bob },
  Step { by: none, act: :accept, target: :bob },
  Step { by: :bob, act: :invite(:owner), target: :cy },
  Step { by: none, act: :wait_four_days, target: :cy },
  Step { by: none, act: :invite(:customer), target: :di },
]

// These remove the second owner or let a week go by, and then try every link that's left.
fn closing_steps(ending: Act) -> List<Step> {
  var steps: List<Step> = [Step { by: none, act: ending, target: :bob }]
  for target in Name.all { steps.push(Step { by: none, act: :accept, target }) }
  steps
}

test "the server agrees with a plain list of people" (steps: Steps) with scenarios {
  set_time_limit(5m)
  play(() => {
    var model = Model {}
    for step in opening_steps
        + steps
        + closing_steps(each(Act.disable, Act.set_role(:customer), Act.wait_four_days)) {
      model.take_step(step)
      model.compare()
    }
  })
}

fn Model.take_step(edit self, step: Step) {
  match step.act {
    :invite(role) => @invite(step.by, step.target, role)
    :accept => @accept(step.target)
    :join => @join(step.target)
    :restart => {
      kill()
      start([])
    }
    :wait_four_days => @let_days_pass(4)
    else => @manage(step)
  }
}

// Makes a call that's only for owners, checks whether it's accepted, and returns that.
fn Model.ask(self, by: Name?, call: ExportCall<()>, is_allowed: Bool) -> Bool {
  is_owner = by is not some(name) or @accounts.get(name) == PlainAccount { role: :owner }
  if not is_owner and by is some(other) and not @may_sign_in(other) { return false }
  status = signed_in(by?.name else "owner").post_call(call).status()
  expect if is_owner and is_allowed { status == 200 } else { 400 <= status < 500 }
  status == 200
}

fn Model.invite(edit self, sender: Name?, target: Name, role: Role) {
  since = checkpoint()
  has_joined = @accounts.get(target) is some(account) and account.invitation is none
  inviting = Server.people.invite(target.name, "{target.name}@example.com", role)
  if not @ask(sender, inviting, not has_joined) { return }
  @accounts[target] = PlainAccount { role, invitation: PlainInvitation { sender } }
  @links.get_or_insert(target, []).push(mailed_code(target.name, since))
}

fn Model.accept(edit self, target: Name) {
  codes = @links.swap_remove(target) else return
  is_invited = @accounts.get(target)?.invitation is not none
  for at, code in codes {
    expect link_works(code) == (is_invited and at == codes.size - 1)
  }

  if edit @accounts.get(target) is some(account) { account.invitation = none }
}

fn Model.join(edit self, target: Name) {
  wait(1h)  // so that a second code isn't held back
  has_joined = join_by_code(target.name).status() == 200
  expect has_joined == not @accounts.has(target)
  if has_joined { @accounts[target] = PlainAccount { role: :customer } }
}

fn Model.let_days_pass(edit self, days: Int) {
  wait(24h * days)
  for _, edit account in @accounts {
    if edit account.invitation is some(invitation) { invitation.days_old += days }
  }

  @accounts.retain((_, account) => (account.invitation?.days_old else 0) < 7)
}

fn Model.manage(edit self, step: Step) {
  Step { by, act, target } = step
  was = copy @accounts.get(target) else return
  if by == target { return }
  (id, has_joined) = (id_of(signed_in("owner"), target.name), was.invitation is none)
  match act {
    :withdraw => if @ask(by, Server.people.withdraw(id), not has_joined) {
      _ = @accounts.swap_remove(target)
    }
    :enable => if @ask(by, Server.people.set_disabled(id, false), true) {
      @accounts[target] = PlainAccount { ..was, is_disabled: false }
    }
    :disable => if @ask(
      by,
      Server.people.set_disabled(id, true),
      has_joined and was.role is :owner,
    ) {
      @remove_owner(target, PlainAccount { role: :owner, is_disabled: true })
    }
    :set_role(role) => if @ask(
      by,
      Server.people.set_role(id, role),
      has_joined and role is :customer,
    ) {
      @remove_owner(target, PlainAccount { role: :customer })
    }
    else => panic("that step isn't about a saved account")
  }
}

fn Model.remove_owner(edit self, target: Name, left_as: PlainAccount) {
  @accounts[target] = left_as
  @accounts.retain((_, account) => account.invitation?.sender != target)
}

fn Model.may_sign_in(self, name: Name) -> Bool {
  @accounts.get(name) is some(account)
    and account.invitation is none
    and (account.role is :customer or not account.is_disabled)
}

fn Model.compare(self) {
  everyone = signed_in("owner").send(Server.people.list())
  for name in Name.all {
    shown = everyone.first_where(it => it.name == name.name)
    expect shown.map(it => (it.role, it.is_disabled, it.is_invited))
      == @accounts.get(name).map(it => (it.role, it.is_disabled, it.invitation is not none))
    if @may_sign_in(name) {
      expect signed_in(name.name).send(Server.account.my_name()) == name.name
    }
  }

  expect everyone.size == @accounts.size + 1
}
