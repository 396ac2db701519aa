// Joining, signing in, and a user's own account.
import calls { Edit }
import server/backend { Password, Session, User }
import server/members
import ../share/visible { check_visible, message_for_blank }
import ./access
import ./account_mail
import ./roles { Role }
import ./saved_rank { owner_rank }
import ./state { database, NewName, State }

pub type UserName = state.UserName

pub fn name_of(db: State, user_id: Str) -> UserName { db.names.get(user_id) else "A customer" }

// Only `access.private_parts` may call this, as main.stet claims.
pub fn email_of(accounts: members.Members, user_id: Str) -> Text? { accounts.get(user_id)?.name }

// This goes by the accounts as they are now, where a User has the role that their call arrived
// with.
pub fn is_owner_now(accounts: members.Members, user_id: Str) -> Bool {
  claim result == (accounts.get(user_id) is some(it) and it.role >= owner_rank)

  accounts.get(user_id) is some(member) and roles.with_rank(member.role) is :owner
}

// What other files may know of an account, which leaves out its address.
pub data Status { role: Role, is_invited: Bool, is_disabled: Bool }

pub fn Status.new(member: members.Member) -> Status {
  Status {
    role: roles.with_rank(member.role),
    is_invited: member.invited,
    is_disabled: member.disabled,
  }
}

pub fn status(accounts: members.Members, id: Str) -> Status? {
  claim match (result, accounts.get(id)) {
    (none, none) => true
    (some(told), some(saved)) => (told.role is :owner) == (saved.role >= owner_rank)
      and told.is_invited == saved.invited
      and told.is_disabled == saved.disabled
    else => false
  }

  Status(try accounts.get(id))
}

// Gives everyone's, with their id.
pub fn statuses(accounts: members.Members) -> List<(Text, Status)> {
  claim result == accounts.list().items.map(it => (it.id, Status(it)))

  accounts.list().items.map(member => (copy member.id, Status(member)))
}

export query my_name(user: User, db: State) -> UserName { name_of(db, user.id) }

const enter_name = message_for_blank<UserName>()

// An answered review can't be withdrawn, so this is how a customer takes their name off one.
export mutation rename(user: User, edit db: State, change: Edit<UserName>) -> UserName {
  claim if succeeds {
    result == change.over(name_of(old db, user.id))
      and db.names.row(user.id) == result
      and db.differs_only_in_names(old db, result)
  }

  name = change.over(name_of(db, user.id))
  check_visible(name, db.names.get(user.id), "change", enter_name)
  db.names.put(user.id, name)
  name
}

pub data Me { name: Text, is_owner: Bool }

// A visitor gets none.
export query me(user: User?, db: State) -> Me? by anyone {
  member = try user
  Me { name: name_of(db, member.id), is_owner: access.is_owner(member) }
}

// The page calls this twice: the first call mails a code, and the second brings it. Without that, a
// stranger could take someone's address, and be made an owner by someone who goes by it. The
// function that's passed last runs in the transaction that adds the user. It can refuse them or
// save rows.
export mutation join(
  edit session: Session,
  name: NewName,
  email: Text,
  password: Password,
  code: Text?,
) by anyone {
  safe to repeat

  account_mail.check_can_send()
  backend.sign_up_with_code(edit session, email, password, code, database, (draft, user) => {
    // The State is public, so it gets their name and nothing of their address.
    claim draft.state.differs_only_in_names(old draft.state, name)

    draft.state.names.insert(user.id, name)
  })
}

export mutation sign_in(edit session: Session, email: Text, password: Password) by anyone {
  safe to repeat

  backend.sign_in(edit session, email, password, database)
}

export mutation change_password(
  edit session: Session,
  user: User,
  old_password: Password,
  new_password: Password,
) {
  backend.change_password(edit session, user, old_password, new_password, database, (_, _) => {})
}
