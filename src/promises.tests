import test_tabs { css, open_tab }
import server/scenarios { anonymous, move_clock, wait }
import ./helpers/accounts { invited, joined, signed_in }
import ./helpers/dates { wait_until }
import ./helpers/follow_up {
  marking, owed_to, progress_on, promised, promises_kept, reporting, standing_now,
}
import ./helpers/inbox { after_mail, last_mail_to, mails_to }
import ./helpers/reviews { answering, leaving_contact, number_of, post_review, rating_again, story }
import ./main { play }
import ./scoreboard
import ./standing { PromiseStanding }
import ./to_put_right

with scenarios

// ## Marks

test "any owner can mark an owed promise, and its customer is mailed once" {
  play(() => {
    (ann, bo, (pat, _)) = (joined("ann"), joined("bo"), invited("pat", :owner))
    id = promised(ann)
    for customer in [ann, bo] {
      expect customer.send(marking(id)) fails e
        and e.message == "Only an owner can mark a promise done."
    }

    expect anonymous().send(marking(id)) fails e and e.kind is :signed_out

    since = after_mail()
    pat.send(marking(id))
    expect signed_in("owner").send(marking(id)) fails e
      and e.message == "This promise is no longer owed."
    expect standing_now(id) == :said_done and mails_to("ann", since) == 1
    expect last_mail_to("ann", since).lines()[0]
      == "Please report whether you received it, and consider your second rating."
  })
}

test "only a promise can be marked or reported on" {
  play(() => {
    (ann, owner) = (joined("ann"), signed_in("owner"))
    id = post_review(ann, 1)
    if each(false, true) { owner.send(answering(id, :thanks)) }
    expect owner.send(marking(id)) fails e and e.message == "This review has no promise."
    expect ann.send(reporting(id, :received)) fails e and e.message == "This review has no promise."
  })
}

test "the owner is asked before a promise is marked" with test_tabs {
  play(() => {
    id = promised(joined("ann"))
    office = signed_in("owner").open_tab("/reviews/{id}")
    office.click("Mark done")
    office.click("Not yet")
    expect standing_now(id) == :promised

    office.click("Mark done")
    office.click("Mark it done")
    expect office.is_visible("Marked done.") and office.count(css("main button")) == 0
    expect progress_on(open_tab("/"))
      == ["Said to be done", "Due by Mar 8, 2027", "Marked done on Mar 1, 2027"]
  })
}

// ## Reports

test "only the customer can give, change or take back their report" {
  play(() => {
    (ann, others) = (joined("ann"), [joined("bo"), signed_in("owner")])
    id = promised(ann)
    steps: List<(Outcome?, PromiseStanding)> = [
      (:received, :kept), (:no_thanks, :declined), (none, :promised),
    ]
    for (outcome, expected) in steps {
      for other in others {
        expect other.send(reporting(id, outcome)) fails e
          and e.message == "Only the customer who was promised it can report."
      }

      expect anonymous().send(reporting(id, outcome)) fails e and e.kind is :signed_out
      ann.send(reporting(id, outcome))
      expect standing_now(id) == expected
    }
  })
}

test "Not received waits for a mark or the due day, even as a change from another report" {
  play(() => {
    ann = joined("ann")
    id = promised(ann, due: "2027-02-28")
    ann.send(reporting(id, :received))
    expect ann.send(reporting(id, :not_received)) fails e and e.kind is :invalid
    ann.send(reporting(id, none))
    expect ann.send(reporting(id, :not_received)) fails e and e.kind is :invalid

    if each(true, false) {
      signed_in("owner").send(marking(id))
    } else {
      wait_until("2027-03-01T12:00:00Z")
    }

    ann.send(reporting(id, :not_received))
    expect standing_now(id) == :not_received
  })
}

test "repeating a report changes nothing, and mails nobody" {
  play(() => {
    (ann, outcome) = (joined("ann"), each(Outcome.received, :no_thanks, :not_received))
    id = promised(ann)
    signed_in("owner").send(marking(id))
    ann.send(reporting(id, outcome))
    (as_it_was, since) = (story(id), after_mail())
    wait(25h)
    ann.send(reporting(id, outcome))
    expect story(id) == as_it_was and mails_to("owner", since) == 0
  })
}

test "marks and reports take turns, even while the clock is being set back" {
  play(() => {
    (ann, owner) = (joined("ann"), signed_in("owner"))
    id = promised(ann)
    for _ in 0..3 {
      owner.send(marking(id))
      expect owner.send(marking(id)) fails e and e.kind is :forbidden
      move_clock(-1h)
      ann.send(reporting(id, :not_received))
      move_clock(-1h)
    }
  })
}

test "a late copy of a mark doesn't answer the Not received that followed the first" {
  play(() => {
    (ann, owner, (pat, _)) = (joined("ann"), signed_in("owner"), invited("pat", :owner))
    id = promised(ann)
    mark = marking(id)
    owner.send(mark)
    ann.send(reporting(id, :not_received))
    expect pat.send(mark) fails e and e.code == "changed_elsewhere"
    pat.send(marking(id))
  })
}

test "a customer reports, reports again after a new mark, changes it and takes it back"
    with test_tabs {
  play(() => {
    (ann, owner) = (joined("ann"), signed_in("owner"))
    id = promised(ann)
    tab = ann.open_tab("/reviews/{id}")
    expect tab.is_disabled("Not received") and tab.has_text(css(".report"), "once it's marked done")
    for _ in 0..2 {
      owner.send(marking(id))
      wait(5s)
      tab.click("Not received")
      expect tab.is_visible("You reported “Not received”.") and tab.is_disabled("Not received")
    }

    tab.click("No thanks")
    expect progress_on(tab)[0] == "Declined"
    tab.click("Take back report")
    expect progress_on(tab)
      == ["Said to be done", "Due by Mar 8, 2027", "Marked done on Mar 1, 2027"]

    move_clock(48h)
    tab.click("Received")
    expect progress_on(open_tab("/")) == [
      "Kept",
      "Due by Mar 8, 2027",
      "Marked done on Mar 1, 2027",
      "Reported “Received” on Mar 3, 2027",
    ]
  })
}

// ## From start to finish

// The two averages in tenths, and then how many were won back, of how many.
fn scores() -> (Int?, Int?, Int, Int) {
  board = anonymous().send(Server.scoreboard.figures())
  (board.first_average, board.final_average, board.won_back, board.unhappy)
}

test "a refund is promised, marked and received, and only the second rating wins Ann back"
    with test_tabs {
  play(() => {
    (ann, owner) = (joined("ann"), signed_in("owner"))
    (since, id) = (after_mail(), promised(ann))
    _ = ann.send(leaving_contact(id, "555 0142"))
    expect mails_to("ann", since) == 1 and last_mail_to("ann", since).contains("8 March 2027")
    expect number_of(ann) == 0 and standing_now(id) == :promised
    expect promises_kept() == "Promises kept: 0 of 1"
    expect owner.send(Server.to_put_right.list()).map(row => copy row.contact) == ["555 0142"]

    owner.send(marking(id))
    expect owed_to().is_empty() and mails_to("ann", since) == 2 and number_of(ann) == 1
    expect standing_now(id) == :said_done and promises_kept() == "Promises kept: 0 of 1"

    ann.send(reporting(id, :received))
    expect standing_now(id) == :kept and promises_kept() == "Promises kept: 1 of 1"
    expect scores() == (10, 10, 0, 1) and number_of(ann) == 1

    ann.send(rating_again(id, 5))
    expect scores() == (10, 50, 1, 1) and number_of(ann) == 0
  })
}

test "a job that's twice marked and not received is owed again each time, until Cy receives it" {
  play(() => {
    (cy, owner) = (joined("cy"), signed_in("owner"))
    id = promised(cy, 4, :redo)
    wait_until("2027-03-02T09:00:00Z")
    since = after_mail()
    owner.send(marking(id))
    expect number_of(cy) == 1
    cy.send(reporting(id, :not_received))
    expect owed_to() == ["cy"] and mails_to("owner", since) == 1 and number_of(cy) == 0

    owner.send(marking(id))
    expect owed_to().is_empty() and mails_to("cy", since) == 2 and number_of(cy) == 1
    expect standing_now(id) == :not_received
    cy.send(reporting(id, :not_received))
    expect owed_to() == ["cy"] and mails_to("owner", since) == 1

    cy.send(reporting(id, :received))
    expect standing_now(id) == :kept and owed_to().is_empty()
  })
}

test "money off is still owed once Dee is won back, but not while she declines it" with test_tabs {
  play(() => {
    dee = joined("dee")
    id = promised(dee, 2, :discount, "2027-05-30")
    dee.send(rating_again(id, 5))
    expect scores() == (20, 50, 1, 1) and standing_now(id) == :promised and owed_to() == ["dee"]
    expect promises_kept() == "Promises kept: 0 of 1"

    dee.send(reporting(id, :no_thanks))
    expect standing_now(id) == :declined and owed_to().is_empty() and promises_kept() == ""
    expect signed_in("owner").send(marking(id)) fails e and e.kind is :forbidden

    dee.send(reporting(id, none))
    expect scores() == (20, 50, 1, 1) and standing_now(id) == :promised and owed_to() == ["dee"]
    expect promises_kept() == "Promises kept: 0 of 1"
  })
}
