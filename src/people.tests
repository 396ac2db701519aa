import test_tabs { css, open_tab }
import server/scenarios { anonymous, checkpoint, last_as_reply }
import ./account
import ./helpers/accounts { choose, id_of, invited, joined, offers, send_invitation, signed_in }
import ./helpers/inbox { mailed_code }
import ./helpers/reviews {
  answering, post_review, rating_again, revising_second, story, withdrawing,
}
import ./main { play }
import ./people
import ./reset
import ./roles { Role }

test "an owner invites a partner, disables and enables them, and is asked before demoting them"
    with scenarios, test_tabs {
  play(() => {
    (office, since) = (signed_in("owner").open_tab("/account"), checkpoint())
    office.click("Account menu")
    office.click("People")
    office.type("Their name", "ann")
    office.type("Their email", "ann@example.com")
    office.type("Their role", "owner")
    office.click("Invite")
    anonymous().send(Server.reset.set_password(mailed_code("ann", since), "a-password"))

    ann = signed_in("ann")
    expect ann.send(Server.people.list()).size == 2
    office.reload()
    expect offers(office, "owner").is_empty()
    expect offers(office, "ann") == ["Make customer", "Disable"]
    choose(office, "ann", "Disable")
    expect ann.send(Server.people.list()) fails e and e.kind is :signed_out
    expect office.texts(css("td .badge")) == ["Disabled"]
    expect offers(office, "ann") == ["Make customer", "Enable"]
    choose(office, "ann", "Enable")

    back = signed_in("ann")
    choose(office, "ann", "Make customer")
    office.click("Cancel")
    expect back.send(Server.people.list()).size == 2
    choose(office, "ann", "Make customer")
    office.click("Demote them")
    expect back.send(Server.people.list()) fails e and e.kind is :forbidden
    expect offers(office, "ann").is_empty()
  })
}

test "a customer can't invite anyone, give a role or disable an account" with scenarios {
  play(() => {
    ((ann, ann_id), (_, bo_id)) = (invited("ann"), invited("bo"))
    inviting = Server.people.invite("cy", "cy@example.com", :customer)
    expect ann.send(inviting) fails e and e.kind is :forbidden
    expect ann.send(Server.people.set_role(ann_id, :owner)) fails e and e.kind is :forbidden
    expect ann.send(Server.people.set_disabled(bo_id, true)) fails e and e.kind is :forbidden
  })
}

test "an owner can't rename or delete a customer who has joined" with scenarios {
  play(() => {
    ((_, ann_id), owner) = (invited("ann"), signed_in("owner"))
    expect owner.send(Server.people.invite("A liar", "ann@example.com", :customer)) fails _
    expect owner.send(Server.people.invite("A partner", "Ann@Example.com", :owner)) fails _
    expect owner.send(Server.people.withdraw(ann_id)) fails _
    expect owner.send(Server.people.list()).map(person => copy person.name) == ["Owner", "ann"]
  })
}

test "an owner can disable another, even the first, but not themselves" with scenarios {
  play(() => {
    ((ann, ann_id), first) = (invited("ann", :owner), signed_in("owner"))
    ann.send(Server.people.set_disabled(id_of(ann, "owner"), true))
    expect first.send(Server.people.list()) fails e and e.kind is :signed_out
    expect ann.send(Server.people.set_disabled(ann_id, true)) fails e and e.kind is :forbidden
  })
}

test "an owner can't keep a customer from giving or lowering a second rating" with scenarios {
  play(() => {
    ((ann, ann_id), owner) = (invited("ann"), signed_in("owner"))
    id = post_review(ann, 2)
    owner.send(answering(id))
    was_won_back = each(true, false)
    if was_won_back { ann.send(rating_again(id, 5)) }

    _ = owner.post_call(
      each(Server.people.set_disabled(ann_id, true), Server.people.set_role(ann_id, :owner))
    )
    if was_won_back {
      _ = ann.send(revising_second(id, 5, 1))
    } else {
      ann.send(rating_again(id, 1))
    }

    expect story(id).second?.stars == 1
  })
}

test "a former owner isn't left a disabled customer, whichever was asked first" with scenarios {
  play(() => {
    ((_, id), owner) = (invited("bob", :owner), signed_in("owner"))
    (disabling, demoting) =
      (Server.people.set_disabled(id, true), Server.people.set_role(id, :customer))
    if each(true, false) { owner.send(disabling) }
    owner.send(demoting)
    expect owner.send(disabling) fails e and e.message == "A customer can't be disabled."
    expect story(post_review(signed_in("bob"), 1)).customer == "bob"
  })
}

test "an owner can't choose who reviews them" with scenarios, test_tabs {
  play(() => {
    (ann, cy, owner) = (joined("ann"), joined("cy"), signed_in("owner"))
    ann.send(withdrawing(post_review(ann, 1)))
    for name in ["ann", "cy"] {
      id = id_of(owner, name)
      expect owner.send(Server.people.set_disabled(id, true)) fails e and e.kind is :forbidden
      expect owner.send(Server.people.set_role(id, :owner)) fails e and e.kind is :forbidden
      expect offers(owner.open_tab("/people"), name).is_empty()
    }

    (_, _) = (post_review(ann, 1), post_review(cy, 1))
    visitor = open_tab("/")
    expect visitor.count(css(".story")) == 2
    expect visitor.texts(css(".figure")) == ["1.0", "1.0", "0 of 2"]
  })
}

test "an invitation can't be disabled, and only sending it again changes its role"
    with scenarios, test_tabs {
  play(() => {
    (first, second) = each((Role.customer, Role.owner), (Role.owner, Role.customer))
    owner = signed_in("owner")
    owner.send(Server.people.invite("dee", "dee@example.com", first))
    id = id_of(owner, "dee")
    expect owner.send(Server.people.set_disabled(id, true)) fails e and e.kind is :forbidden
    expect owner.send(Server.people.set_role(id, second)) fails e and e.kind is :forbidden
    expect offers(owner.open_tab("/people"), "dee") == ["Withdraw the invitation"]

    (dee, _) = invited("dee", second)
    expect dee.send(Server.account.me())?.is_owner == (second is :owner)
  })
}

test "withdrawing an invitation takes its row off People, and ends its link"
    with scenarios, test_tabs {
  play(() => {
    owner = signed_in("owner")
    code = send_invitation(owner, "dee", :customer)
    office = owner.open_tab("/people")
    choose(office, "dee", "Withdraw the invitation")
    expect office.count(css("tbody tr")) == 1 and not office.is_visible("dee@example.com")

    tab = open_tab("/reset#{code}")
    tab.type("Password", "a-password")
    tab.click("Set password")
    expect tab.is_visible("This link has been used or has expired.")
  })
}

test "an invitation's mail says whether it's to be an owner" with scenarios {
  play(() => {
    (role, since) = (each(Role.customer, Role.owner), checkpoint())
    _ = invited("hal", role)
    mail = last_as_reply(since.outgoing_calls("MAIL hal@example.com")).body
    expect mail.contains("invited to be an owner") == (role is :owner)
  })
}
