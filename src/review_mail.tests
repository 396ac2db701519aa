import server/scenarios { Checkpoint, checkpoint, last_as_reply, wait }
import ./account { joined, signed_in }
import ./answers { answering }
import ./first_word { post_review, revising }
import ./main { play }
import ./people { invited }

with scenarios

// Lets any mail that's on its way arrive first.
pub fn after_mail() -> Checkpoint {
  wait(1m)
  checkpoint()
}

pub fn mails_to(name: Str, since: Checkpoint) -> Int {
  wait(1m)
  since.outgoing_calls("MAIL {name}@example.com").size
}

pub fn last_mail_to(name: Str, since: Checkpoint) -> Text {
  last_as_reply(since.outgoing_calls("MAIL {name}@example.com")).body
}

test "every owner hears of an unhappy review, and its customer hears of the answer" {
  play(() => {
    (ann, _, (pat, _)) = (joined("ann"), joined("bo"), invited("pat", :owner))
    since = checkpoint()
    id = post_review(ann, 2)
    expect ["owner", "pat", "ann", "bo"].map(name => mails_to(name, since)) == [1, 1, 0, 0]

    pat.send(answering(id))
    expect ["owner", "pat", "ann", "bo"].map(name => mails_to(name, since)) == [1, 1, 1, 0]
    for name in ["owner", "ann"] {
      expect last_mail_to(name, since).contains("https://app.example/reviews/{id}")
    }
  })
}

test "the owner hears when a review turns unhappy, but once a day from each customer" {
  play(() => {
    (ann, since) = (joined("ann"), checkpoint())
    id = post_review(ann, 3)
    expect mails_to("owner", since) == 0

    _ = ann.send(revising(id, 3, 2))
    _ = ann.send(revising(id, 2, 1))
    expect mails_to("owner", since) == 1

    _ = post_review(joined("bo"), 1)
    expect mails_to("owner", since) == 2

    wait(24h)
    _ = post_review(ann, 1, "2027-03-01")
    expect mails_to("owner", since) == 3
  })
}

test "the mail about an answer gives its due day, or else asks for a second rating" {
  play(() => {
    (ann, bo, owner) = (joined("ann"), joined("bo"), signed_in("owner"))
    since = checkpoint()
    owner.send(answering(post_review(ann, 1), :refund))
    owner.send(answering(post_review(bo, 1), :explanation))
    wait(1m)
    expect ["ann", "bo"].map(name => Text(last_mail_to(name, since).lines()[0])) == [
      "Read the answer, which promises a remedy by 8 March 2027.",
      "Read the answer, and give a second rating whenever you're ready.",
    ]
  })
}
