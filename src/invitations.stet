// How an invitation ends. Stet keeps its link, and an account that holds its address. The State has
// a row for it too, until it's accepted or ends.
import server/backend { Staff, Tx }
import server/members
import ./state { database, OpenInvitation, State }

// Its link then fails, it leaves People, and its address is free.
pub fn withdraw(staff: Staff, edit db: State, edit tx: Tx, id: Str) {
  members.withdraw_invitation(edit tx, id, members.as_staff(staff), database)
  db.invitations.remove(id)
  db.names.remove(id)
}

// Ends each invitation that this owner may have sent.
pub fn withdraw_all_from(staff: Staff, edit db: State, edit tx: Tx, owner_id: Str) {
  claim if succeeds { lost_just_those_from(db, old db, owner_id) }
  claim if succeeds {
    every id: Text {
      if may_be_from((old db.invitations).row(id), owner_id) {
        members.withdraw_invitation(id: id) returned _
      }
    }
  }

  ids = db.invitations.all().keys().filter(id => may_be_from(db.invitations.get(id), owner_id))
  for done, id in ids {
    invariant every other: Text {
      db.invitations.row(other)
        == if ids[..done].has(other) { none } else { (old db.invitations).row(other) }
    }

    withdraw(staff, edit db, edit tx, id)
  }
}

fn may_be_from(invitation: OpenInvitation?, owner_id: Str) -> Bool {
  invitation is some(sent) and (sent.sender_id is none or sent.sender_id == owner_id)
}

// Whether the invitations that are left are just those that someone else is known to have sent.
pub spec fn lost_just_those_from(db: State, was: State, owner_id: Str) -> Bool {
  every id: Text {
    if was.invitations.row(id)?.sender_id is some(sender_id) and sender_id != owner_id {
      db.invitations.row(id) == was.invitations.row(id)
    } else {
      db.invitations.row(id) is none
    }
  }
}
