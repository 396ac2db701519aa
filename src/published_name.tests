// A customer sees the name that their review will be published under, and can change it first.
import calls { Edit }
import test_tabs { BrowserTab, css, open_tab }
import server/scenarios
import ./account
import ./helpers/accounts { invited, joined, signed_in }
import ./helpers/reviews { fill_in_review, newest_stories, post_review, subjects }
import ./main { play }

with scenarios, test_tabs

fn published_names() -> List<Text> { newest_stories().map(it => copy it.customer) }

fn rename(tab: BrowserTab, name: Str) {
  tab.click("Change your name")
  tab.type("Name", name)
  tab.click("Change name")
}

test "an invited customer sees her name on a phone, and changes it without losing her review" {
  play(() => {
    tab = invited("jane", shown_as: "Mrs Jane Doe (always complains)").0.open_tab("/write")
    tab.resize(390, 800)
    expect tab.has_text(css("main"), "Mrs Jane Doe (always complains)")

    fill_in_review(tab)
    rename(tab, "Jane")
    expect tab.has_text(css("main"), "Jane") and not tab.has_text(css("main"), "complains")
    expect tab.is_checked("2 stars") and tab.value("What happened?") == "They squeak."
    expect tab.value("What did you come for?") == "Brakes" and published_names().is_empty()

    tab.click("Publish review")
    expect published_names() == ["Jane"]
  })
}

test "a new name goes on her earlier review, even if she publishes nothing" {
  play(() => {
    ann = joined("Ann", "ann@example.com")
    _ = post_review(ann, 1, subject: "Brakes")
    rename(ann.open_tab("/write"), "A. B.")
    visitor = open_tab("/")
    expect subjects(visitor) == ["Brakes"] and visitor.is_visible("A. B. · visited Feb 27, 2027")
  })
}

test "a new name that's refused or canceled changes nothing, and the review stays" {
  play(() => {
    tab = invited("jane", shown_as: "Jane").0.open_tab("/write")
    fill_in_review(tab)
    rename(tab, "\u{200b}")
    expect tab.is_visible("Enter a name of up to 100 characters.")
    tab.type("Name", "Janet")
    if each(false, true) { tab.press("escape") } else { tab.click("Cancel") }
    expect tab.texts(css(".published-name")) == ["Jane"]
    tab.click("Publish review")
    expect published_names() == ["Jane"]
  })
}

test "a screen that still shows an old name doesn't publish under the new one" {
  play(() => {
    jane = invited("jane", shown_as: "Jane").0
    tab = jane.open_tab("/write")
    fill_in_review(tab)
    tab.set_network(:late_request(2s))
    tab.click("Publish review")
    _ = signed_in("jane").send(Server.account.rename(Edit.of("Jane", "Jane Doe")))
    test_tabs.wait(5s)
    expect published_names().is_empty() and tab.has_text(css("main"), "Jane Doe")

    tab.click("Publish review")
    expect published_names() == ["Jane Doe"]
  })
}

// ## Any name, at any width

table Piece    | text: Str {
  word         | "Jane"
  space        | " "
  wide_letters | "WWWWWWWWWWWWWWWWWWWWWWWW"
  many_words   | "of the old mill on Mill "
  markup       | "<b>&amp;"
  other_script | "שרה 好"
}

type Pieces = List<Piece> where it.size <= 4
type Width = Int where 280 <= it <= 1400

fn check_shown_as_published(name: Str, width: Width) {
  tab = invited("jane", shown_as: name).0.open_tab("/write")
  tab.resize(width, 800)
  fill_in_review(tab)
  shown = css("main .published-name")
  told = tab.texts(shown)
  expect told.size == 1
  (place, button) = (tab.bounding_box(shown), tab.bounding_box("Publish review"))
  expect 0.0 <= place.x and place.x + place.width <= F64(width)
  expect place.height > 0.0 and place.y + place.height <= button.y
  expect not tab.overflows_horizontally(css("html, main *"))

  tab.click("Publish review")
  expect published_names() == [name] and told == [name.words().list().join(" ")]
}

test "all of the name that's published was on the screen, above the button" (
  pieces: Pieces,
  width: Width,
) {
  set_time_limit(5m)
  play(() => check_shown_as_published("J" + pieces.map(piece => piece.text).join(""), width))
}

test "so is the longest and widest name, on the narrowest phone" {
  play(() => check_shown_as_published("W".repeat(100), 280))
}
