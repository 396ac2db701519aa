// What owners do to other people's accounts, including each other's. Nobody can change their own,
// so an owner is always left.
//
// Nothing here sets a password or an address, since whoever can do that can sign in as anyone, and
// read what's private to them. People choose their own passwords, by a link that's mailed to them.
import fields
import server/backend { After, Staff, Tx }
import server/members
import server/password_reset
import ./access { AccountAction }
import ./account
import ./account { Status }
import ./account_mail
import ./invitations
import ./roles
import ./roles { Role }
import ./saved_rank { owner_rank }
import ./state { database, NewName, OpenInvitation, State }

// If the role went to whoever joined first, a stranger could take over a new server. If no owner
// can sign in, a new OWNER_EMAIL adds another, who can then disable the old ones.
pub fn add_first_owner() {
  members.add_admin_from_env_with(
    "OWNER_EMAIL",
    "OWNER_PASSWORD",
    database,
    Role.owner.rank(),
    (draft, owner) => { draft.state.names.insert(owner.id, "Owner") },
  )
}

pub data Person {
  key id: Text,
  name: Text,
  email: Text,
  role: Role,
  is_invited: Bool,
  is_disabled: Bool,
  allowed: List<AccountAction>,
}

pub Person is fields.Fields

export query list(staff: Staff) -> List<Person> {
  db = database.state()
  database.members().list().items.map(member => Person {
    id: member.id,
    name: account.name_of(db, member.id),
    email: member.name,
    role: roles.with_rank(member.role),
    is_invited: member.invited,
    is_disabled: member.disabled,
    allowed: if member.id == staff.id {
      []
    } else {
      access.account_actions(db, member.id, Status(member))
    },
  })
}

// Adds a member, and mails them a link. Until they've used it, inviting them again sends a new one.
// Checking the mail settings needs a port, which a transaction can't use. So this returns `After`,
// and Invitation's `save` is the transaction.
export mutation invite(_: Staff, name: NewName, email: Text, role: Role) -> After<Invitation, ()> {
  account_mail.check_can_send()
  After(Invitation { name, email, role })
}

data Invitation { name: NewName, email: Text, role: Role }

Invitation is backend.Change {
  fn save(self, staff: Staff, edit db: State, edit tx: Tx) {
    // The State is public, so it gets their name and nothing of their address.
    spec sent = OpenInvitation { sender_id: staff.id, expires_at: old tx.now + 24h * 7 }
    claim db.differs_only_by_inviting(old db, @name, sent)

    // It belongs to this owner, whoever sent it before.
    claim if succeeds {
      any password_reset.invite returned invitee { db.invitations.row(invitee.id) == sent }
    }

    // The role goes only to whoever has just been sent a new link, and so has yet to accept.
    claim before members.set_role(_, member_id, _, _, _) {
      last password_reset.invite returned invitee and invitee.id == member_id
    }

    member = password_reset.invite(edit tx, @email, members.as_staff(staff), database)
    members.set_role(edit tx, member.id, @role.rank(), members.as_staff(staff), database)
    db.names.put(member.id, @name)
    expires_at = tx.now + invitations.lifetime
    db.invitations.put(member.id, OpenInvitation { sender_id: staff.id, expires_at })
  }
}

// Removes someone who hasn't accepted, which ends their link and frees their address.
export mutation withdraw(staff: Staff, edit db: State, edit tx: Tx, id: Text) {
  _ = access.account_to(:withdraw_invitation, db, tx.members, id)
  invitations.end(edit db, edit tx, id, members.as_staff(staff))
}

// This can only demote.
export mutation set_role(staff: Staff, edit db: State, edit tx: Tx, id: Text, role: Role) {
  // Nobody is made an owner unasked, and an invitation keeps the role that it was sent for.
  claim before members.set_role(_, member_id, rank, _, _) {
    rank < owner_rank and account.status(old tx.members, member_id)?.is_invited == false
  }

  claim if succeeds and account.is_owner_now(old tx.members, id) {
    invitations.lost_just_those_from(db, old db, id)
      and invitations.end_all_from(owner_id: id) returned _
  }

  was = access.account_to(if role is :owner { :promote } else { :demote }, db, tx.members, id)
  if was.role is :customer { return }
  members.set_role(edit tx, id, role.rank(), members.as_staff(staff), database)
  invitations.end_all_from(staff, edit db, edit tx, id)

  // Otherwise, disabling them first would be a way to end up with a disabled customer.
  if was.is_disabled {
    members.enable(edit tx, id, members.as_staff(staff), database)
  }
}

// Someone who is disabled is signed out and can't sign in.
export mutation set_disabled(
  staff: Staff,
  edit db: State,
  edit tx: Tx,
  id: Text,
  is_disabled: Bool,
) {
  // Every customer can still sign in, and so can whoever has a review or accepts an invitation.
  claim before members.disable(_, member_id, _, _) {
    account.status(old tx.members, member_id) is some(was)
      and was.role is :owner
      and not was.is_invited
      and wrote_no_review(old db, member_id)
  }

  claim if succeeds and is_disabled {
    invitations.lost_just_those_from(db, old db, id)
      and invitations.end_all_from(owner_id: id) returned _
  }

  if is_disabled {
    _ = access.account_to(:disable, db, tx.members, id)
    members.disable(edit tx, id, members.as_staff(staff), database)
    invitations.end_all_from(staff, edit db, edit tx, id)
  } else {
    members.enable(edit tx, id, members.as_staff(staff), database)
  }
}

spec fn wrote_no_review(db: State, member_id: Str) -> Bool {
  every id: Text { db.reviews.row(id)?.customer_id != member_id }
}
