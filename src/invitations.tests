import server/scenarios { checkpoint, kill, start, stored_rows, wait }
import ./account
import ./helpers/accounts {
  invited, joined, link_works, names_on_people, send_invitation, signed_in, signs_in_as_owner,
}
import ./helpers/reviews { post_review, story }
import ./main { play }
import ./people
import ./roles { Role }
import ./state { empty_state }

with scenarios

test "an owner's invitations end for good when they're disabled or demoted" {
  play(() => {
    ((bob, bob_id), owner) = (invited("bob", :owner), signed_in("owner"))
    spare = send_invitation(bob, "spare", :owner)
    flo = send_invitation(bob, "flo", :customer)
    gil = send_invitation(owner, "gil", :customer)
    owner.send(
      each(Server.people.set_disabled(bob_id, true), Server.people.set_role(bob_id, :customer))
    )

    expect not link_works(spare) and not link_works(flo)
    expect names_on_people() == ["Owner", "bob", "gil"]
    expect joined("flo").send(Server.account.my_name()) == "flo"
    expect link_works(gil)

    owner.send(Server.people.set_disabled(bob_id, false))
    kill()
    start([])
    expect not link_works(spare)
    expect names_on_people() == ["Owner", "bob", "flo", "gil"]
  })
}

test "an invitation belongs to whoever sent it last, and to nobody once it's accepted" {
  play(() => {
    ((bob, bob_id), owner, since) = (invited("bob", :owner), signed_in("owner"), checkpoint())
    first = send_invitation(bob, "hal", :owner)
    second = send_invitation(owner, "hal", :owner)
    expect link_works(send_invitation(bob, "ida", :owner))
    owner.send(Server.people.set_disabled(bob_id, true))

    expect not link_works(first) and link_works(second)
    expect signs_in_as_owner("hal") and signs_in_as_owner("ida")
    mails = since.outgoing_calls("MAIL hal@example.com")
    expect mails.map(mail => mail.body.contains("invited to be an owner")) == [true, true]
  })
}

test "an ignored invitation ends by itself, and its address can then join as a customer" {
  play(() => {
    code = send_invitation(signed_in("owner"), "dee", each(Role.customer, Role.owner))
    days_down = each(0, 4)
    wait(24h * 4)
    kill()
    wait(24h * days_down)
    start([])
    wait(24h * (4 - days_down))
    expect names_on_people() == ["Owner"] and not link_works(code)
    expect stored_rows("names").size == 1

    expect story(post_review(joined("Dee R.", "dee@example.com"), 1)).customer == "Dee R."
  })
}

test "sending an invitation again starts its week afresh, and accepting it ends the wait" {
  play(() => {
    _ = send_invitation(signed_in("owner"), "eve", :customer)
    wait(24h * 6)
    second = send_invitation(signed_in("owner"), "eve", :customer)
    wait(24h * 2)
    expect link_works(second)

    wait(24h * 31)
    expect signed_in("eve").send(Server.account.my_name()) == "eve"
  })
}

test "a link is refused from the moment that its week is up, even if nothing has ended it yet" {
  var db = empty_state()
  expires_at = Moment.epoch() + lifetime
  db.invitations.put("dee", OpenInvitation { sender_id: "olga", expires_at })
  expect accept(edit db, "dee", :customer, expires_at) fails _
  accept(edit db, "dee", :customer, expires_at - 1ms)
  expect not db.invitations.has("dee")
}
