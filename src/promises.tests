import calls { ExportCall }
import test_tabs { css, open_tab }
import server/scenarios { anonymous }
import ./account { joined, signed_in }
import ./answers { answering }
import ./feed { story }
import ./first_word { post_review }
import ./main { play }
import ./people { invited }
import ./review_mail { after_mail, last_mail_to, mails_to }
import ./standing { progress_on, promised, standing_now }

with scenarios

// ## Marks

pub fn marking(id: Str) -> ExportCall<()> {
  Server.promises.mark_done(Seen.of(LatestMark { review_id: id, at: story(id).promise?.marked_at }))
}

test "any owner can mark an owed promise, and its customer is mailed once" {
  play(() => {
    (ann, bo, (pat, _)) = (joined("ann"), joined("bo"), invited("pat", :owner))
    id = promised(ann)
    for customer in [ann, bo] {
      expect customer.send(marking(id)) fails e
        and e.message == "Only an owner can mark a promise done."
    }

    expect anonymous().send(marking(id)) fails e and e.kind is :signed_out

    since = after_mail()
    pat.send(marking(id))
    expect signed_in("owner").send(marking(id)) fails e
      and e.message == "This promise is no longer owed."
    expect standing_now(id) == :said_done and mails_to("ann", since) == 1
    expect last_mail_to("ann", since).lines()[0]
      == "Please report whether you received it, and consider your second rating."
  })
}

test "only a promise can be marked" {
  play(() => {
    (id, owner) = (post_review(joined("ann"), 1), signed_in("owner"))
    if each(false, true) { owner.send(answering(id, :thanks)) }
    expect owner.send(marking(id)) fails e and e.message == "This review has no promise."
  })
}

test "the owner is asked before a promise is marked" with test_tabs {
  play(() => {
    id = promised(joined("ann"))
    office = signed_in("owner").open_tab("/reviews/{id}")
    office.click("Mark done")
    office.click("Not yet")
    expect standing_now(id) == :promised

    office.click("Mark done")
    office.click("Mark it done")
    expect office.is_visible("Marked done.") and office.count(css("main button")) == 0
    expect progress_on(open_tab("/"))
      == ["Said to be done", "Due by Mar 8, 2027", "Marked done on Mar 1, 2027"]
  })
}
