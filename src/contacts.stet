// A remedy takes arranging, and a review is no place for a phone number. So a customer can leave
// details with their review that only the owners see.
import calls { Edit }
import server/backend { User }
import server/private_rows { Private }
import ./access
import ./state { Contact, ContactDetails, State }

// `details` is empty if the customer has left none.
pub data ContactCard { details: ContactDetails, may_change: Bool }

// Anyone but the review's customer and the owners gets none, whether or not there are details.
export query for_review(user: User?, db: State, id: Text) -> ContactCard? by anyone {
  member = try user
  details = try access.contact_details(db, member, id)
  ContactCard {
    details,
    may_change: access.may(:set_contact, member, access.public_review(db, id)),
  }
}

// Saving a blank erases them.
export mutation set(
  user: User,
  edit db: State,
  id: Text,
  change: Edit<ContactDetails>,
) -> ContactDetails {
  _ = access.review_to(:set_contact, db, user, id)
  details = change.over(access.contact_details(db, user, id) else "")
  if details.is_blank() {
    db.contacts.remove(id)
    return ""
  }

  db.contacts.put(id, Private(user.id, Contact { details }))
  details
}
