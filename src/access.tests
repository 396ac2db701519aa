import calls { Edit }
import server/access_test { Customer }
import server/scenarios { Reply, TestClient, anonymous, as_user, wait }
import server/two_worlds
import ./account
import ./contacts
import ./feed
import ./helpers/accounts { invited, join_by_code, joined, signed_in }
import ./helpers/follow_up { marking, reporting }
import ./helpers/reviews {
  answering, leaving_contact, post_review, rating_again, revising, revising_second, withdrawing,
}
import ./main { play }
import ./people
import ./reset

// This fails if a customer can see or change what's another's, or use what's only for owners. It
// finds each export by itself, so the list is of those that are meant to be shared.
//
// It can't trace to_put_right/count, which is 0 for every customer. That has a claim instead.
test "each route keeps users apart" with scenarios {
  set_time_limit(5m)
  access_test.run(play, set_up_users, [
    :shared("/_calls/account/join"),
    :shared("/_calls/reset/*"),
    :shared("/_calls/business/profile"),
    :shared("/_calls/feed/*"),
    :shared("/_calls/promise_figures/figures"),
    :shared("/_calls/scoreboard/figures"),
    :shared("/_calls/track_record/details"),

    // Two customers may have the same name.
    :shared_input("POST /_calls/account/rename", "was"),
    :shared_input("POST /_calls/account/rename", "now"),
  ])
}

// The test above lets a `:shared` route send anything. This one plays a scene twice, changing only
// a secret, and fails if any route then sends an outsider something different.
test "only an owner can tell what a customer's email address is" with scenarios {
  set_time_limit(5m)
  two_worlds.run(play, worlds => {
    (owner, (bo, _)) = (signed_in("owner"), invited("bo"))
    try_each_write(bo, owner)
    _ = worlds.secretly_either(
      owner: owner,
      outsiders: [bo, anonymous()],
      () => owner.post_call(Server.people.invite("Ann", "ann@example.com", :customer)),
      () => owner.post_call(Server.people.invite("Ann", "amy@example.com", :customer)),
    )

    for outsider in [bo, anonymous()] { guess(outsider, "ann@example.com") }
  })
}

// The outsiders are handed Ann's password, so they only try signing in by `guess`.
test "nor does a customer give their address away by joining, reviewing or being answered"
    with scenarios {
  set_time_limit(5m)
  two_worlds.run(
    play,
    worlds => {
      (owner, (bo, _)) = (signed_in("owner"), invited("bo"))
      try_each_write(bo, owner)
      _ = worlds.secretly_either(
        owner: owner,
        outsiders: [bo, anonymous()],
        () => join_and_review("cat", owner),
        () => join_and_review("cub", owner),
      )

      wait(2h)  // The outsiders are handed the code that was mailed to Ann, so let it expire.
      for outsider in [bo, anonymous()] { guess(outsider, "cat@example.com") }
    },
    except: ["POST /_calls/account/sign_in"],
  )
}

// Ann has the same name whichever mailbox is hers.
fn join_and_review(mailbox: Str, owner: TestClient) -> Reply {
  reply = join_by_code("Ann", "{mailbox}@example.com")
  try_each_write(as_user("ann").with_login(reply), owner)
  reply
}

test "only an owner can tell whether a customer has left contact details" with scenarios {
  set_time_limit(5m)
  two_worlds.run(play, worlds => {
    (ann, (bo, _)) = (joined("ann"), invited("bo"))
    try_each_write(bo, signed_in("owner"))
    id = post_review(ann, 1)
    _ = worlds.secretly(
      owner: ann,
      outsiders: [bo, anonymous()],
      () => ann.post_call(leaving_contact(id, "Quayside, 555 0142")),
    )

    for outsider in [bo, anonymous()] {
      for secret in ["Quayside", "5550142"] { guess(outsider, secret) }
    }
  })
}

// Tries the secret wherever a right guess might get a different reply.
fn guess(outsider: TestClient, secret: Str) {
  _ = outsider.send(Server.feed.list(:everything, secret, ""))
  _ = outsider.post_call(Server.account.sign_in(secret, "a-wrong-one"))
  _ = outsider.post_call(Server.account.join("Eve", secret, "a-wrong-one", none))
  _ = outsider.post_call(Server.reset.send_link(secret))
  _ = outsider.post_call(Server.reset.set_password(secret, "a-wrong-one"))
}

// This is called for each of two users, on one server. If the test can't make an export work, it
// prints a line to add here, and a release waits for that.
fn set_up_users(name: Str) -> Customer {
  (user, signed_out, owner) = (joined(name), joined("old-{name}"), signed_in("owner"))
  expect signed_out.post("/_calls/sign_out", "").status() == 204
  (leaver, leaver_id) = invited("left-{name}", :owner)
  owner.send(Server.people.set_role(invited("new-{name}", :owner).1, :customer))
  try_each_write(user, owner)
  id = post_review(user, 2, "2027-02-01")
  _ = user.send(leaving_contact(id, "Ask for {name}"))
  _ = leaver.send(Server.contacts.for_review(id))  // so that it's tried again once they've left

  // so that it's their turn
  owner.send(answering(post_review(user, 2, "2027-02-02"), :explanation))
  owner.send(answering(post_review(user, 2, "2027-02-03")))  // so that they're owed something
  Customer {
    people: [user],
    staff: [copy owner],  // They may see every user's data.
    staff_only: [
      "/_calls/people/*", "/_calls/business/describe", "/_calls/answers/*",
      "/_calls/turns/to_answer", "/_calls/promises/mark_done", "/_calls/to_put_right/list",
    ],
    refused: [(signed_out, "/_calls/account/my_name")],
    leavers: [(leaver, owner.new_call(Server.people.set_disabled(leaver_id, true)))],
  }
}

// The tests above can't make up arguments for these calls, so they learn them from here.
fn try_each_write(customer: TestClient, owner: TestClient) {
  name = customer.send(Server.account.my_name())
  _ = customer.send(Server.account.rename(Edit.of(name, name)))
  customer.send(withdrawing(post_review(customer, 1)))
  id = post_review(customer, 1)
  _ = customer.send(revising(id, 1, 1))
  _ = customer.send(leaving_contact(id, ""))
  owner.send(answering(id))
  owner.send(marking(id))
  customer.send(reporting(id, :not_received))
  customer.send(rating_again(id, 4))
  _ = customer.send(revising_second(id, 4, 4))
}

// No customer can be made an owner, but saved data may have one who was.
test "an owner who has a review can't win themselves back" {
  expect reason_against(:answer, true, true, false) == "You can't answer your own review."
  why = "An owner can't rate their own business."
  expect reason_against(:revise, true, true, false) == why
  expect reason_against(:rate_again, true, true, true) == why
}
