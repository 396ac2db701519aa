// This follows the example in README.md, step by step.
import test_tabs { css, open_tab }
import server/scenarios { becomes_true }
import ./helpers/accounts { join_by_form, sign_in_by_form }
import ./helpers/follow_up { promises_kept }
import ./helpers/reviews { fill_in_review }
import ./main { play }

test "a review, its answer and a second rating give the figures in README.md"
    with scenarios, test_tabs {
  play(() => {
    ann = open_tab("/", browser: "private window")
    ann.click("Write a review")
    join_by_form(ann, "ann")
    fill_in_review(ann)
    ann.click("Publish review")

    office = open_tab("/")
    office.click("Sign in")
    sign_in_by_form(office, "owner", "a-password")
    office.click(css("a[href='/to-answer']"))
    office.click("Brakes")
    office.click("Redo the job")
    office.type("Due day", "2027-03-02")
    office.type("Your words", "Bring it back.")
    office.click("Publish answer")
    office.click("Publish it")

    expect becomes_true(5s, () => ann.is_visible("Your second word"))
    ann.click("5 stars")
    ann.click("Publish second word")

    ann.click("Reviews")
    expect ann.texts(css(".figure")) == ["2.0", "5.0", "1 of 1"]
    expect promises_kept() == "Promises kept: 0 of 1"

    ann.click("Brakes")
    ann.click("Received")
    expect promises_kept() == "Promises kept: 1 of 1"
  })
}
