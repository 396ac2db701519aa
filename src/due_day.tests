import test_tabs { css }
import server/scenarios
import ./helpers/accounts { joined, signed_in }
import ./helpers/dates { day_of, moment_of }
import ./helpers/reviews { answering_by, post_review, revising, story }
import ./main { play }

test "a refused due day leaves the review unanswered, and free to change" with scenarios {
  play(() => {
    (ann, owner) = (joined("ann"), signed_in("owner"))
    id = post_review(ann, 1)
    for (answer, why) in [
      (answering_by(id, :refund, none), "Say when it will be done by."),
      (answering_by(id, :refund, "2027-02-27"), "That day has passed."),
      (answering_by(id, :refund, "0000-01-01"), "That day has passed."),
      (answering_by(id, :refund, "2027-05-31"), "Choose a day in the next 90 days."),
      (answering_by(id, :refund, "9999-12-31"), "Choose a day in the next 90 days."),
      (
        answering_by(id, :explanation, "2027-03-08"),
        "An answer that promises nothing has no due day.",
      ),
    ] {
      expect owner.send(answer) fails e and e.message == why
    }

    _ = ann.send(revising(id, 1, 2))
    expect story(id).answer is none and story(id).opening.first.stars == 2
  })
}

test "a promise may be due from yesterday until 90 days on, and a thank-you needs no day"
    with scenarios {
  play(() => {
    id = post_review(joined("ann"), 5)
    signed_in("owner").send(
      each(
        answering_by(id, :refund, "2027-02-28"),
        answering_by(id, :refund, "2027-05-30"),
        answering_by(id, :thanks, none),
      )
    )

    expect story(id).answer is not none
  })
}

test "the earliest due day moves at noon in UTC, and the latest at midnight" {
  check(:redo, day_of("2027-02-28"), moment_of("2027-03-01T11:59:59.999Z"))
  expect check(:redo, day_of("2027-02-28"), moment_of("2027-03-01T12:00:00Z")) fails _
  expect check(:redo, day_of("2027-05-31"), moment_of("2027-03-01T23:59:59.999Z")) fails _
  check(:redo, day_of("2027-05-31"), moment_of("2027-03-02T00:00:00Z"))
}

test "the form asks for a due day just when the answer is a promise" with scenarios, test_tabs {
  play(() => {
    id = post_review(joined("ann"), 1)
    office = signed_in("owner").open_tab("/reviews/{id}")
    office.type("Your words", "It's on us.")
    expect not office.is_visible("Due day")
    for remedy in ["Redo the job", "Replacement", "Refund", "Money off next time"] {
      office.click(remedy)
      expect office.is_visible("Due day")
    }

    office.type("Due day", "2027-05-31")
    office.click("Publish answer")
    office.click("Publish it")
    expect office.texts(css(".field-error")) == ["Choose a day in the next 90 days."]

    office.click(each("Explanation only", "Thank-you"))
    expect not office.is_visible("Due day")
    office.click("Publish answer")
    office.click("Publish it")
    expect story(id).answer?.words == "It's on us."
  })
}

test "a due day that was typed is still there after a reload" with scenarios, test_tabs {
  play(() => {
    office = signed_in("owner").open_tab("/reviews/{post_review(joined("ann"), 1)}")
    office.click("Refund")
    office.type("Due day", "2027-03-08")
    office.reload()
    expect office.value("Due day") == "2027-03-08"
  })
}
