import calls { ExportCall }
import test_tabs { css, open_tab }
import server/scenarios { anonymous, move_clock, wait }
import ./account { joined, signed_in }
import ./answers { answering }
import ./feed { story }
import ./first_word { post_review }
import ./main { play }
import ./people { invited }
import ./review_mail { after_mail, last_mail_to, mails_to }
import ./standing { PromiseStanding, progress_on, promised, standing_now, wait_until }

with scenarios

// ## Marks

pub fn marking(id: Str) -> ExportCall<()> {
  Server.promises.mark_done(Seen.of(LatestMark { review_id: id, at: story(id).promise?.marked_at }))
}

test "any owner can mark an owed promise, and its customer is mailed once" {
  play(() => {
    (ann, bo, (pat, _)) = (joined("ann"), joined("bo"), invited("pat", :owner))
    id = promised(ann)
    for customer in [ann, bo] {
      expect customer.send(marking(id)) fails e
        and e.message == "Only an owner can mark a promise done."
    }

    expect anonymous().send(marking(id)) fails e and e.kind is :signed_out

    since = after_mail()
    pat.send(marking(id))
    expect signed_in("owner").send(marking(id)) fails e
      and e.message == "This promise is no longer owed."
    expect standing_now(id) == :said_done and mails_to("ann", since) == 1
    expect last_mail_to("ann", since).lines()[0]
      == "Please report whether you received it, and consider your second rating."
  })
}

test "only a promise can be marked or reported on" {
  play(() => {
    (ann, owner) = (joined("ann"), signed_in("owner"))
    id = post_review(ann, 1)
    if each(false, true) { owner.send(answering(id, :thanks)) }
    expect owner.send(marking(id)) fails e and e.message == "This review has no promise."
    expect ann.send(reporting(id, :received)) fails e and e.message == "This review has no promise."
  })
}

test "the owner is asked before a promise is marked" with test_tabs {
  play(() => {
    id = promised(joined("ann"))
    office = signed_in("owner").open_tab("/reviews/{id}")
    office.click("Mark done")
    office.click("Not yet")
    expect standing_now(id) == :promised

    office.click("Mark done")
    office.click("Mark it done")
    expect office.is_visible("Marked done.") and office.count(css("main button")) == 0
    expect progress_on(open_tab("/"))
      == ["Said to be done", "Due by Mar 8, 2027", "Marked done on Mar 1, 2027"]
  })
}

// ## Reports

pub fn reporting(id: Str, outcome: Outcome?) -> ExportCall<()> {
  Server.promises.report(id, outcome)
}

test "only the customer can give, change or take back their report" {
  play(() => {
    (ann, others) = (joined("ann"), [joined("bo"), signed_in("owner")])
    id = promised(ann)
    steps: List<(Outcome?, PromiseStanding)> = [
      (:received, :kept), (:no_thanks, :declined), (none, :promised),
    ]
    for (outcome, expected) in steps {
      for other in others {
        expect other.send(reporting(id, outcome)) fails e
          and e.message == "Only the customer who was promised it can report."
      }

      expect anonymous().send(reporting(id, outcome)) fails e and e.kind is :signed_out
      ann.send(reporting(id, outcome))
      expect standing_now(id) == expected
    }
  })
}

test "Not received waits for a mark or the due day, even as a change from another report" {
  play(() => {
    ann = joined("ann")
    id = promised(ann, due: "2027-02-28")
    ann.send(reporting(id, :received))
    expect ann.send(reporting(id, :not_received)) fails e and e.kind is :invalid
    ann.send(reporting(id, none))
    expect ann.send(reporting(id, :not_received)) fails e and e.kind is :invalid

    if each(true, false) {
      signed_in("owner").send(marking(id))
    } else {
      wait_until("2027-03-01T12:00:00Z")
    }

    ann.send(reporting(id, :not_received))
    expect standing_now(id) == :not_received
  })
}

test "repeating a report changes nothing, and mails nobody" {
  play(() => {
    (ann, outcome) = (joined("ann"), each(Outcome.received, :no_thanks, :not_received))
    id = promised(ann)
    signed_in("owner").send(marking(id))
    ann.send(reporting(id, outcome))
    (as_it_was, since) = (story(id), after_mail())
    wait(25h)
    ann.send(reporting(id, outcome))
    expect story(id) == as_it_was and mails_to("owner", since) == 0
  })
}

test "marks and reports take turns, even while the clock is being set back" {
  play(() => {
    (ann, owner) = (joined("ann"), signed_in("owner"))
    id = promised(ann)
    for _ in 0..3 {
      owner.send(marking(id))
      expect owner.send(marking(id)) fails e and e.kind is :forbidden
      move_clock(-1h)
      ann.send(reporting(id, :not_received))
      move_clock(-1h)
    }
  })
}

test "a late copy of a mark doesn't answer the Not received that followed the first" {
  play(() => {
    (ann, owner, (pat, _)) = (joined("ann"), signed_in("owner"), invited("pat", :owner))
    id = promised(ann)
    mark = marking(id)
    owner.send(mark)
    ann.send(reporting(id, :not_received))
    expect pat.send(mark) fails e and e.code == "changed_elsewhere"
    pat.send(marking(id))
  })
}

test "a customer reports, reports again after a new mark, changes it and takes it back"
    with test_tabs {
  play(() => {
    (ann, owner) = (joined("ann"), signed_in("owner"))
    id = promised(ann)
    tab = ann.open_tab("/reviews/{id}")
    expect tab.is_disabled("Not received") and tab.has_text(css(".report"), "once it's marked done")
    for _ in 0..2 {
      owner.send(marking(id))
      wait(5s)
      tab.click("Not received")
      expect tab.is_visible("You reported “Not received”.") and tab.is_disabled("Not received")
    }

    tab.click("No thanks")
    expect progress_on(tab)[0] == "Declined"
    tab.click("Take back report")
    expect progress_on(tab)
      == ["Said to be done", "Due by Mar 8, 2027", "Marked done on Mar 1, 2027"]

    move_clock(48h)
    tab.click("Received")
    expect progress_on(open_tab("/")) == [
      "Kept",
      "Due by Mar 8, 2027",
      "Marked done on Mar 1, 2027",
      "Reported “Received” on Mar 3, 2027",
    ]
  })
}
