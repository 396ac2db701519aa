// What happens between people: races, screens that are out of date, lost replies and crashes.
import tasks
import test_tabs { css, open_tab }
import server/scenarios { anonymous, becomes_true, checkpoint, kill, start, wait }
import ./helpers/accounts {
  invited, joined, link_works, names_on_people, send_invitation, signed_in, signs_in_as_owner,
}
import ./helpers/follow_up { marking, promised, reporting, standing_now }
import ./helpers/inbox { after_mail, mails_to }
import ./helpers/reviews {
  answering, fill_in_answer, fill_in_review, newest_stories, post_review, rating_again, revising,
  story, typed_review, withdrawing, writing,
}
import ./main { play }
import ./people
import ./roles { Role }
import ./scoreboard
import ./state { Remedy }

with scenarios

test "when an answer races a change to the first rating, exactly one is saved" {
  play(() => {
    (ann, owner) = (joined("ann"), signed_in("owner"))
    id = post_review(ann, 4)
    (answer, change) = (answering(id), revising(id, 4, 1))
    replies = simulate(only: [], () => {
      tasks.map_index(2, i => if i == 0 { owner.post_call(answer) } else { ann.post_call(change) })
    })

    is_answered = story(id).answer is not none
    expect replies.map(it => it.status()) == if is_answered { [200, 403] } else { [400, 200] }
    expect story(id).opening.first.stars == if is_answered { 4 } else { 1 }
  })
}

test "when two owners answer as the customer withdraws, exactly one of the three succeeds" {
  play(() => {
    racers = [signed_in("owner"), invited("pat", :owner).0, joined("ann")]
    id = post_review(racers[2], 1)
    attempts = [answering(id, :redo), answering(id, :refund), withdrawing(id)]
    succeeded = simulate(only: [], () => {
      tasks.map_index(3, i => racers[i].post_call(attempts[i]).status() == 200)
    })

    expect succeeded.count(it => it) == 1
    if succeeded[2] {
      expect newest_stories().is_empty()
    } else {
      expect story(id).answer?.remedy == if succeeded[0] { Remedy.redo } else { Remedy.refund }
    }
  })
}

test "when two owners mark a promise at once, one mark is saved, and one mail is sent" {
  play(() => {
    (id, owners) = (promised(joined("ann")), [signed_in("owner"), invited("pat", :owner).0])
    (mark, since) = (marking(id), after_mail())
    statuses = simulate(only: [], () => tasks.map_index(2, i => owners[i].post_call(mark).status()))
    expect statuses.sorted() == [200, 403]
    expect standing_now(id) == :said_done and mails_to("ann", since) == 1
  })
}

test "when a mark races Received, the promise is kept, and only a mark that's saved is mailed" {
  play(() => {
    racers = [signed_in("owner"), joined("mo")]
    id = promised(racers[1])
    (attempts, since) = ([marking(id), reporting(id, :received)], after_mail())
    statuses =
      simulate(only: [], () => tasks.map_index(2, i => racers[i].post_call(attempts[i]).status()))

    is_marked = story(id).promise?.marked_at is not none
    expect statuses == if is_marked { [200, 200] } else { [403, 200] }
    expect standing_now(id) == :kept and mails_to("mo", since) == if is_marked { 1 } else { 0 }
  })
}

test "a mark just after Received is refused, and an owner who is being asked is told"
    with test_tabs {
  play(() => {
    (mo, owner) = (joined("mo"), signed_in("owner"))
    (id, next_id) = (promised(mo), promised(joined("ann")))
    (late_mark, since, office) = (marking(id), after_mail(), owner.open_tab("/to-put-right"))
    office.click("Mark done: Brakes, for mo")
    mo.send(reporting(id, :received))
    expect owner.send(late_mark) fails e and e.kind is :forbidden
    wait(5s)

    expect not office.is_visible("Mark it done")
    expect office.has_text(css("body"), "This page changed before you could answer")
    expect story(id).promise?.marked_at is none and standing_now(next_id) == :promised
    expect mails_to("mo", since) == 0
  })
}

test "a call to disable or promote a customer is refused, even as it races their first review" {
  play(() => {
    ((ann, ann_id), owner) = (invited("ann"), signed_in("owner"))
    reviewing = writing(ann, typed_review(1))
    silencing =
      each(Server.people.set_disabled(ann_id, true), Server.people.set_role(ann_id, :owner))
    replies = simulate(only: [], () => {
      tasks.map_index(2, i => if i == 0 {
        owner.post_call(silencing)
      } else {
        ann.post_call(reviewing)
      })
    })

    expect replies.map(it => it.status()) == [403, 200]
    expect newest_stories().size == 1
  })
}

test "an invitation that races its sender's removal doesn't outlast it" {
  play(() => {
    ((bob, bob_id), owner) = (invited("bob", :owner), signed_in("owner"))
    inviting = Server.people.invite("spare", "spare@example.com", :owner)
    removing =
      each(Server.people.set_disabled(bob_id, true), Server.people.set_role(bob_id, :customer))
    replies = simulate(only: [], () => {
      tasks.map_index(2, i => if i == 0 {
        owner.post_call(removing)
      } else {
        bob.post_call(inviting)
      })
    })

    expect replies[0].status() == 200
    expect names_on_people() == ["Owner", "bob"]
  })
}

test "when accepting races the sender's removal, the invitee is either in or gone" {
  play(() => {
    ((bob, bob_id), owner) = (invited("bob", :owner), signed_in("owner"))
    code = send_invitation(bob, "flo", :customer)
    disabling = Server.people.set_disabled(bob_id, true)
    succeeded = simulate(only: [], () => {
      tasks.map_index(2, i => if i == 0 {
        owner.post_call(disabling).status() == 200
      } else {
        link_works(code)
      })
    })

    expect succeeded[0] and names_on_people().has("flo") == succeeded[1]
    if succeeded[1] { expect not signs_in_as_owner("flo") }
  })
}

test "when two invitations race, the link that works gives the role that its mail said" {
  play(() => {
    (owner, since) = (signed_in("owner"), checkpoint())
    _ = simulate(only: [], () => {
      tasks.map_index(
        2,
        i => owner.post_call(Server.people.invite("dee", "dee@example.com", Role.all[i])),
      )
    })

    wait(1m)
    mails = since.outgoing_calls("MAIL dee@example.com").map(mail => copy mail.body)
    working = mails.filter(mail => link_works(mail.lines()[0].cut('#').1 else ""))
    expect working.map(mail => mail.contains("to be an owner")) == [signs_in_as_owner("dee")]
  })
}

test "a visitor's page follows a review from first to last" with test_tabs {
  play(() => {
    (ann, tab) = (joined("ann"), open_tab("/"))
    id = post_review(ann, 2)
    expect becomes_true(5s, () => tab.texts(css(".figure")) == ["2.0", "2.0", "0 of 1"])

    signed_in("owner").send(answering(id))
    ann.send(rating_again(id, 1))
    expect becomes_true(5s, () => tab.texts(css(".figure")) == ["2.0", "1.0", "0 of 1"])
    expect tab.is_visible("Down 1.0")
  })
}

test "an owner who is writing is stopped once if the review changes under them" with test_tabs {
  play(() => {
    ann = joined("ann")
    id = post_review(ann, 4)
    office = signed_in("owner").open_tab("/reviews/{id}")
    fill_in_answer(office)
    _ = ann.send(revising(id, 4, 1))
    wait(5s)

    office.click("Publish answer")
    office.click("Publish it")
    expect office.has_text(css("body"), "has changed since") and story(id).answer is none
    office.click("Publish answer")
    office.click("Publish it")
    expect story(id).answer?.words == "It's on us."
  })
}

test "a customer who is editing is told when the owner's answer fixes the rating" with test_tabs {
  play(() => {
    ann = joined("ann")
    id = post_review(ann, 2)
    tab = ann.open_tab("/reviews/{id}")
    tab.click("Change review")
    tab.type("What happened?", "They fell off.")
    signed_in("owner").send(answering(id))
    wait(5s)

    tab.click("Save changes")
    expect tab.is_visible("The owner has answered, so your first rating is now fixed.")
    expect tab.value("What happened?") == "They fell off."
    expect story(id).opening.first.words == "They squeak."
  })
}

test "a review is published once, whatever the network does" with test_tabs {
  play(() => {
    tab = joined("ann").open_tab("/write")
    fill_in_review(tab)
    tab.set_network(each(:lost_request(1), :lost_reply(1), :repeat(5s)))
    tab.click("Publish review")
    wait(45s)
    expect newest_stories().size == 1
    expect tab.address() == "/reviews/{newest_stories()[0].opening.id}"
  })
}

test "an answer that's sent again after a crash or a failed disk is saved, and isn't refused" {
  set_time_limit(5m)
  play(() => {
    id = post_review(joined("ann"), 1)
    (same_call, answer) = (signed_in("owner").with_header("idempotency-key", "k1"), answering(id))
    _ = simulate(() => same_call.post_call(answer))
    same_call.send(answer)
    expect story(id).answer?.words == "Bring it back."
  })
}

test "a review outlasts a restart, and its customer still can't be disabled" {
  play(() => {
    ((ann, ann_id), owner) = (invited("ann"), signed_in("owner"))
    id = post_review(ann, 2)
    owner.send(answering(id))
    ann.send(rating_again(id, 1))
    as_it_was = story(id)

    kill()
    start([])
    expect owner.send(Server.people.set_disabled(ann_id, true)) fails e and e.kind is :forbidden
    expect newest_stories() == [as_it_was]
    expect anonymous().send(Server.scoreboard.figures()).final_average == 10
  })
}
