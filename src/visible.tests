import calls { Edit, Seen }
import test_tabs { BrowserTab, css, open_tab }
import server/scenarios
import ../share/visible { is_visible }
import ./account
import ./answers
import ./helpers/accounts { joined, signed_in }
import ./helpers/characters { is_listed }
import ./helpers/dates { day_of }
import ./helpers/reviews { fill_in_answer, fill_in_review, newest_stories, post_review, story }
import ./main { play }

const unseen_texts: List<Text> = [
  "\u{200e}",
  "\u{ad}",
  "\u{34f}",
  "\u{fe0f}",
  "\u{3164}",
  "\u{2800}",
  " \u{3164}\u{2800}",
]

// Checks that the form refuses each of those just as it does a space, with `message` at the field.
fn check_refused(tab: BrowserTab, field: Str, button: Str, message: Str) {
  was = tab.value(field)
  for text in [Text(" ")] + unseen_texts {
    tab.type(field, text)
    tab.click(button)
    expect tab.texts(css(".field-error")) == [message]
    expect tab.attribute(field, "aria-invalid") == "true"
  }

  tab.type(field, was)
}

test "invisible text is refused as blank text is, in a review and in an answer"
    with scenarios, test_tabs {
  play(() => {
    ann = joined("ann")
    id = post_review(ann, 1)
    (starting, changing) = (ann.open_tab("/write"), ann.open_tab("/reviews/{id}"))
    fill_in_review(starting)
    changing.click("Change review")
    for (tab, button) in [(starting, "Publish review"), (changing, "Save changes")] {
      check_refused(tab, "What happened?", button, "Write a few words.")
      check_refused(
        tab,
        "What did you come for?",
        button,
        "Say what you came for, in up to 80 characters.",
      )
    }

    office = signed_in("owner").open_tab("/reviews/{id}")
    fill_in_answer(office)
    check_refused(office, "Your words", "Publish answer", "Write a few words.")
    expect newest_stories().size == 1
    expect story(id).opening.first.edited_at is none and story(id).answer is none
  })
}

test "an invisible name is refused as a blank one is" with scenarios, test_tabs {
  play(() => {
    (visitor, owner) = (open_tab("/sign-in"), signed_in("owner"))
    visitor.click("Create an account")
    visitor.type("Email", "ann@example.com")
    visitor.type("Password", "a-password")
    why = "Enter a name of up to 100 characters."
    check_refused(visitor, "Name", "Join", why)
    check_refused(owner.open_tab("/account"), "Name", "Change name", why)
    renaming = Server.account.rename(Edit.of("Owner", "\u{ad}"))  // The page stops this by itself.
    expect owner.send(renaming) fails e and e.message == why

    office = owner.open_tab("/people")
    office.type("Their email", "bo@example.com")
    check_refused(office, "Their name", "Invite", why)
    check_refused(
      owner.open_tab("/business"),
      "Name",
      "Save",
      "Enter a name of up to 60 characters.",
    )
  })
}

test "words with anything to see in them are saved as they were typed" with scenarios {
  play(() => {
    words = each("\u{2764}\u{fe0f}", "好", " \u{200e}ok\u{ad} ")
    id = post_review(joined("ann"), 1, subject: words, words: words)
    signed_in("owner")
      .send(Server.answers.send(Seen.of(story(id).opening), :redo, words, day_of("2027-03-08")))
    told = story(id)
    expect told.opening.visit.subject == words and told.opening.first.words == words
    expect told.answer?.words == words
  })
}

test "just the listed characters are invisible, and they include every blank one" {
  for code in 0..=0x10ffff {
    c = Char.of(code) else continue
    text: Text = "{c}"
    expect is_visible(text) == not is_listed(code)
    expect not (text.is_blank() and is_visible(text))
  }
}
