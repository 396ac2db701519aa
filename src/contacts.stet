// A remedy takes arranging, and a review is no place for a phone number. So a customer can leave
// details with their review that only the owners see.
import calls { Edit }
import server/backend { User }
import server/private_rows { Private }
import ./access
import ./state { Contact, ContactDetails, State }

// `details` is empty if the customer has left none.
pub data ContactCard { details: ContactDetails, may_change: Bool }

// Anyone but the review's customer and the owners gets none, whether or not there are details.
export query for_review(user: User?, db: State, id: Text) -> ContactCard? by anyone {
  member = try user
  details = try access.contact_details(db, member, id)
  ContactCard {
    details,
    may_change: access.may(:set_contact, member, access.public_review(db, id)),
  }
}

// Saving a blank erases them.
export mutation set(
  user: User,
  edit db: State,
  id: Text,
  change: Edit<ContactDetails>,
) -> ContactDetails {
  claim succeeds
    == ((old db.reviews).row(id)?.customer_id == user.id
      and change.over(access.contact_details(old db, user, id) else "") returns _)

  // What was typed is what's then read from this review, and no other review's details change.
  claim if succeeds {
    change.over(access.contact_details(old db, user, id) else "") returns typed
      and result == (if typed.is_blank() { "" } else { typed })
      and access.contact_details(db, user, id) == result
  }

  claim db.contacts.differs_only_at(old db.contacts, id)

  // They're copied into no other table, where a query could find them.
  claim identical(db, State { ..old db, contacts: db.contacts })

  _ = access.review_to(:set_contact, db, user, id)
  details = change.over(access.contact_details(db, user, id) else "")
  if details.is_blank() {
    db.contacts.remove(id)
    return ""
  }

  db.contacts.put(id, Private(user.id, Contact { details }))
  details
}
