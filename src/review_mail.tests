import calls { Edit }
import test_tabs { open_tab }
import server/scenarios { Checkpoint, checkpoint, kill, move_clock, start, wait }
import ./business { Profile }
import ./helpers/accounts { invited, joined, send_invitation, signed_in }
import ./helpers/dates { wait_until }
import ./helpers/follow_up { marking, progress_on, promised, reporting, standing_now }
import ./helpers/inbox { after_mail, last_mail_to, mails_to }
import ./helpers/reviews { answering, post_review, revising }
import ./main { play }
import ./people

with scenarios

test "every owner hears of an unhappy review, and its customer hears of the answer" {
  play(() => {
    (ann, _, (pat, _)) = (joined("ann"), joined("bo"), invited("pat", :owner))
    since = checkpoint()
    id = post_review(ann, 2)
    expect ["owner", "pat", "ann", "bo"].map(name => mails_to(name, since)) == [1, 1, 0, 0]

    pat.send(answering(id))
    expect ["owner", "pat", "ann", "bo"].map(name => mails_to(name, since)) == [1, 1, 1, 0]
    for name in ["owner", "ann"] {
      expect last_mail_to(name, since).contains("https://app.example/reviews/{id}")
    }
  })
}

test "an owner who is disabled, or has yet to accept, isn't mailed" {
  play(() => {
    (bo, owner, (_, pat_id)) = (joined("bo"), signed_in("owner"), invited("pat", :owner))
    owner.send(Server.people.set_disabled(pat_id, true))
    _ = send_invitation(owner, "hal", :owner)
    since = after_mail()
    _ = post_review(bo, 1)
    expect ["owner", "pat", "hal"].map(name => mails_to(name, since)) == [1, 0, 0]
  })
}

test "each mail has its own subject, and ends with the business's name" {
  play(() => {
    (bo, owner) = (joined("bo"), signed_in("owner"))
    profile = Profile { name: "Spoke & Sprocket", about: "" }
    _ = owner.send(
      Server.business.describe(Edit.of(owner.send(Server.business.profile()), profile))
    )
    since = after_mail()
    id = promised(bo, 1, :refund, "2027-03-08")
    wait_until("2027-03-09T13:00:00Z")
    owner.send(marking(id))
    bo.send(reporting(id, :not_received))
    wait(1m)

    to_owner = since.outgoing_calls("MAIL owner@example.com")
    to_bo = since.outgoing_calls("MAIL bo@example.com")
    expect to_owner.map(mail => mail.header("Subject")) == [
      "A customer is unhappy",
      "A promise is past its due day",
      "A promised remedy hasn't been received",
    ]
    expect to_bo.map(mail => mail.header("Subject"))
      == ["The owner has answered your review", "The owner says that your remedy is done"]
    for mail in to_owner + to_bo { expect mail.body.lines().last() == "Spoke & Sprocket" }
  })
}

test "the owner hears when a review turns unhappy, but once a day from each customer" {
  play(() => {
    (ann, since) = (joined("ann"), checkpoint())
    id = post_review(ann, 3)
    expect mails_to("owner", since) == 0

    _ = ann.send(revising(id, 3, 2))
    _ = ann.send(revising(id, 2, 1))
    expect mails_to("owner", since) == 1

    _ = post_review(joined("bo"), 1)
    expect mails_to("owner", since) == 2

    wait(24h)
    _ = post_review(ann, 1, "2027-03-01")
    expect mails_to("owner", since) == 3
  })
}

test "the mail about an answer gives its due day, or else asks for a second rating" {
  play(() => {
    (ann, bo, owner) = (joined("ann"), joined("bo"), signed_in("owner"))
    since = checkpoint()
    owner.send(answering(post_review(ann, 1), :refund))
    owner.send(answering(post_review(bo, 1), :explanation))
    wait(1m)
    expect ["ann", "bo"].map(name => Text(last_mail_to(name, since).lines()[0])) == [
      "Read the answer, which promises a remedy by 8 March 2027.",
      "Read the answer, and give a second rating whenever you're ready.",
    ]
  })
}

fn due_day_mails(since: Checkpoint) -> Int {
  wait(1m)
  since.outgoing_calls("MAIL owner@example.com").count(it => it.body.contains("its due day passed"))
}

test "each owner is mailed once as an owed promise's due day passes, or at the next start" {
  play(() => {
    (bo, _) = (joined("bo"), invited("pat", :owner))
    id = promised(bo, remedy: :replacement)
    since = after_mail()
    wait_until("2027-03-09T11:59:00Z")
    expect standing_now(id) == :promised
      and since.outgoing_calls("MAIL owner@example.com").is_empty()
    expect bo.send(reporting(id, :not_received)) fails e and e.kind is :invalid

    is_stopped = each(false, true)
    if is_stopped { kill() }
    wait(1m)
    if is_stopped { start([]) }
    expect standing_now(id) == :overdue
    expect ["owner", "pat", "bo"].map(name => mails_to(name, since)) == [1, 1, 0]
    expect last_mail_to("pat", since).contains("https://app.example/reviews/{id}")

    kill()
    start([])
    expect ["owner", "pat"].map(name => mails_to(name, since)) == [1, 1]

    bo.send(reporting(id, :not_received))
    expect ["owner", "pat"].map(name => mails_to(name, since)) == [2, 2]
    bo.send(reporting(id, none))
    wait(48h)
    expect standing_now(id) == :overdue and mails_to("owner", since) == 2
  })
}

test "a page that's open turns to Overdue by itself" with test_tabs {
  play(() => {
    _ = promised(joined("bo"), due: "2027-02-28")
    wait_until("2027-03-01T11:59:50Z")
    tab = open_tab("/")
    expect progress_on(tab)[0] == "Promised"
    wait(15s)
    expect progress_on(tab)[0] == "Overdue"
  })
}

// Moving the clock wakes no job, so the call that follows gets in ahead of it.
test "that mail goes by whether it was owed as the day passed, whatever happens just after" {
  play(() => {
    (bo, owner) = (joined("bo"), signed_in("owner"))
    id = promised(bo)
    (mark, declining, complaining, taking_back) = (
      owner.new_call(marking(id)),
      bo.new_call(reporting(id, :no_thanks)),
      bo.new_call(reporting(id, :not_received)),
      bo.new_call(reporting(id, none)),
    )
    cases: List<(List<scenarios.Call>, scenarios.Call, Int)> = [
      ([], mark, 1),
      ([], declining, 1),
      ([mark, complaining], taking_back, 1),
      ([mark], complaining, 0),
      ([declining], taking_back, 0),
    ]

    (earlier, later, mails) = cases[each(0..5)]
    for call in earlier { expect call.send().status() == 200 }
    since = after_mail()
    move_clock(24h * 9)
    expect later.send().status() == 200
    wait(1h)
    expect due_day_mails(since) == mails
  })
}

test "Not received is mailed once in 24 hours for each promise" {
  play(() => {
    (cy, owner) = (joined("cy"), signed_in("owner"))
    (id, other_id) = (promised(cy, 4), post_review(cy, 4, "2027-02-01"))
    owner.send(answering(other_id))
    since = after_mail()
    for (pause, review_id, total) in [
      (0s, id, 1),
      (0s, other_id, 2),
      (23h + 57m, id, 2),
      (0s, id, 3),
    ] {
      wait(pause)
      owner.send(marking(review_id))
      cy.send(reporting(review_id, :not_received))
      expect mails_to("owner", since) == total
    }

    for outcome in [none, some(state.Outcome.not_received)] { cy.send(reporting(id, outcome)) }
    expect mails_to("owner", since) == 3
  })
}

test "none of the owners' three mails holds back another" {
  play(() => {
    (ann, since, stars) = (joined("ann"), checkpoint(), each(1, 4))
    id = promised(ann, stars, due: "2027-02-28")
    wait(3h)
    ann.send(reporting(id, :not_received))
    _ = post_review(ann, 5 - stars, "2027-02-01")
    expect mails_to("owner", since) == 3
  })
}
