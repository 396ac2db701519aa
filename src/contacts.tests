import test_tabs { css }
import server/scenarios { anonymous }
import ./helpers/accounts { joined, signed_in }
import ./helpers/reviews { answering, leaving_contact, post_review, withdrawing }
import ./main { play }

with scenarios

test "only the owner reads a customer's contact details, until they're erased" with test_tabs {
  play(() => {
    (ann, owner) = (joined("ann"), signed_in("owner"))
    id = post_review(ann, 1)
    tab = ann.open_tab("/reviews/{id}")
    tab.type("How can the owner reach you?", "555 0142")
    tab.click("Save details")
    expect owner.open_tab("/reviews/{id}").is_visible("555 0142")
    for other in [joined("bo"), anonymous()] {
      expect other.send(Server.contacts.for_review(id)) is none
      expect other.open_tab("/reviews/{id}").count(css(".contact")) == 0
    }

    owner.send(answering(id))
    again = ann.open_tab("/reviews/{id}")
    again.type("How can the owner reach you?", " ")
    again.click("Save details")
    expect owner.open_tab("/reviews/{id}").is_visible("They haven't left any contact details.")
  })
}

test "only the customer can set the details, which go when the review is withdrawn" {
  play(() => {
    (ann, owner) = (joined("ann"), signed_in("owner"))
    id = post_review(ann, 1)
    for other in [joined("bo"), owner] {
      expect other.send(leaving_contact(id, "555 0199")) fails e and e.kind is :forbidden
    }

    _ = ann.send(leaving_contact(id, "555 0142"))
    ann.send(withdrawing(id))
    expect owner.send(Server.contacts.for_review(id)) is none
  })
}

test "details can have 200 characters, and one more is refused" with test_tabs {
  play(() => {
    ann = joined("ann")
    id = post_review(ann, 1)
    tab = ann.open_tab("/reviews/{id}")
    tab.type("How can the owner reach you?", "é".repeat(200))
    tab.click("Save details")
    expect tab.is_visible("Saved.")

    tab.type("How can the owner reach you?", "é".repeat(201))
    tab.click("Save details")
    expect tab.is_visible("Keep it to 200 characters.")
    expect signed_in("owner").open_tab("/reviews/{id}").texts(css(".contact p"))
      == ["é".repeat(200)]
  })
}
