// A remedy takes arranging, and a review is no place for a phone number. So a customer can leave
// details with their review that only the owners see.
import calls { Edit }
import server/backend { User }
import server/private_rows { Private }
import ./access
import ./state { Contact, ContactDetails, State }

// `details` is empty if the customer has left none.
pub data ContactCard { details: ContactDetails, may_change: Bool }

// Anyone but the review's customer and the owners gets none, whether or not there are details.
export query for_review(user: User?, db: State, id: Text) -> ContactCard? by anyone {
  // `State.rules` never lets details be saved under anyone but their review's customer.
  claim succeeds
    and (result is not none)
      == (user is some(reader)
        and db.reviews.row(id) is some(review)
        and (access.is_owner(reader) or review.customer_id == reader.id)
        and (db.contact(id) is none or db.contact(id)?.owner == review.customer_id))

  claim if succeeds and result is some(card) {
    user is some(reader) and card.details == access.contact_details(db, reader, id)
  }

  member = try user
  details = try access.contact_details(db, member, id)
  ContactCard {
    details,
    may_change: access.may(:set_contact, member, access.public_review(db, id)),
  }
}

// Saving a blank erases them.
export mutation set(
  user: User,
  edit db: State,
  id: Text,
  change: Edit<ContactDetails>,
) -> ContactDetails {
  claim succeeds
    == ((old db.reviews).row(id)?.customer_id == user.id
      and change.over(access.contact_details(old db, user, id) else "") returns _)

  // What was typed is what's then read from this review.
  claim if succeeds {
    change.over(access.contact_details(old db, user, id) else "") returns typed
      and result == (if typed.is_blank() { "" } else { typed })
      and access.contact_details(db, user, id) == result
  }

  // Nothing else changes, so they aren't copied to where a stranger could find them.
  claim db.differs_only_in_contact(old db, id)

  _ = access.review_to(:set_contact, db, user, id)
  details = change.over(access.contact_details(db, user, id) else "")
  if details.is_blank() {
    db.set_contact(id, none)
    return ""
  }

  db.set_contact(id, Private(user.id, Contact { details }))
  details
}
