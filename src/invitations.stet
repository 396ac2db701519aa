// How an invitation ends. Stet keeps its link, and an account that holds its address. The State has
// a row for it too, until it's accepted or ends.
import error
import server/backend { Staff, Tx }
import server/jobs
import server/members
import server/rules
import ./account { Status }
import ./roles { Role }
import ./state { database, OpenInvitation, State }

pub const lifetime = 24h * 7

pub fn add_upkeep(edit router: backend.Router) {
  router.background(
    () => jobs.when_due(database, db => db.invitations.times(it => it.expires), expire)
  )

  // An expiry is nobody's doing, so it may not remove a name. This change counts as the invitee's.
  members.on_removed(edit router, database, (db, tx, _) => { db.names.remove(tx.user_id) })
}

// Its link then fails, it leaves People, and its address is free.
pub fn end(edit db: State, edit tx: Tx, id: Str, permission: members.Permission) {
  members.withdraw_invitation(edit tx, id, permission, database)
  db.invitations.remove(id)
}

fn expire(edit db: State, edit tx: Tx, id: Str) {
  end(edit db, edit tx, id, members.allowed_by_app())
}

// This runs in the change that sets someone's password, and does nothing if they had already
// joined.
pub fn accept(edit db: State, id: Str, role: Role, now: Moment) {
  claim succeeds
    == ((old db.invitations).row(id) is not some(it)
      or (now < it.expires_at and (role is :customer or it.sender_id is not none)))
  claim if succeeds { db.invitations.row(id) is none }

  invitation = db.invitations.get(id) else return

  // `expire` can run late, and Stet counts the link's week from when its mail was first tried.
  if now >= invitation.expires_at {
    fail error.bad_request("This link has been used or has expired.", code: "bad-link")
  }

  // Its mail didn't say that it was to be an owner, and its sender may have been demoted already.
  if role is :owner and invitation.sender_id is none {
    fail error.bad_request(
      "This invitation is out of date. Ask an owner to send it again.",
      code: "bad-link",
    )
  }

  db.invitations.remove(id)
}

// Ends each invitation that this owner may have sent.
pub fn end_all_from(staff: Staff, edit db: State, edit tx: Tx, owner_id: Str) {
  claim if succeeds { lost_just_those_from(db, old db, owner_id) }
  claim if succeeds {
    every id: Text {
      if may_be_from((old db.invitations).row(id), owner_id) {
        members.withdraw_invitation(id: id) returned _
      }
    }
  }

  ids = db.invitations.all().keys().filter(id => may_be_from(db.invitations.get(id), owner_id))
  for done, id in ids {
    invariant every other: Text {
      db.invitations.row(other)
        == if ids[..done].has(other) { none } else { (old db.invitations).row(other) }
    }

    end(edit db, edit tx, id, members.as_staff(staff))
  }
}

fn may_be_from(invitation: OpenInvitation?, owner_id: Str) -> Bool {
  invitation is some(sent) and (sent.sender_id is none or sent.sender_id == owner_id)
}

// Whether the invitations that are left are just those that someone else is known to have sent.
pub spec fn lost_just_those_from(db: State, was: State, owner_id: Str) -> Bool {
  every id: Text {
    if was.invitations.row(id)?.sender_id is some(sender_id) and sender_id != owner_id {
      db.invitations.row(id) == was.invitations.row(id)
    } else {
      db.invitations.row(id) is none
    }
  }
}

// Gives a row to each invitation that an earlier release sent, so that its week starts now.
pub fn adopt_earlier_ones() {
  database.change(rules.no_caller(), (db, tx) => {
    everyone = account.statuses(tx.members)

    // Any of them may be that owner's.
    has_disabled_owner =
      everyone.any(((_, it)) => it.role is :owner and it.is_disabled and not it.is_invited)
    expires_at = tx.now + if has_disabled_owner { 0s } else { lifetime }
    for (id, status) in everyone {
      if status.is_invited and not db.invitations.has(id) {
        db.invitations.insert(id, OpenInvitation { sender_id: none, expires_at })
      }
    }
  })
}
