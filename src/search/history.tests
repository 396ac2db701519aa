// Where a search is kept, and what's left of it for the next person at the same browser.
import test_tabs { BrowserTab, TabStorageArea, css, open_tab }
import server/scenarios { TestClient, becomes_true, consistently }
import ../helpers/accounts { invited, joined, sign_in_by_form, signed_in }
import ../helpers/reviews { leaving_contact, post_review, subjects }
import ../main { play }
import ../people
import ../state { Subject }

with scenarios, test_tabs

fn ann_with_a_review() -> TestClient {
  ann = joined("ann")
  id = post_review(ann, 1, subject: "Brakes", words: "They squeal.")
  _ = ann.send(leaving_contact(id, "07700 900123"))
  _ = post_review(joined("bo"), 2, subject: "Chain", words: "It slips.")
  ann
}

// Twelve reviews, named by their numbers, from customers at example.com.
fn twelve_reviews() {
  for name in 0..3 {
    customer = joined("cy{name}")
    for stars in 1..=4 {
      subject = Subject.of("{name * 4 + stars}") else panic("that's short enough")
      _ = post_review(customer, stars, "2027-02-0{stars}", subject: subject, words: "Fine.")
    }
  }
}

fn sign_out(tab: BrowserTab) {
  tab.click("Account menu")
  tab.click("Sign out")
}

fn check_forgotten(tab: BrowserTab, part: Str) {
  expect not tab.address().contains(part)
  if tab.is_visible("Search reviews") {
    expect tab.value("Search reviews") == "" and subjects(tab) == ["Chain", "Brakes"]
  }
}

test "a search is there after Back from a review, and gone after signing out" {
  play(() => {
    ann = ann_with_a_review()
    (searcher, search, part) =
      each((signed_in("owner"), "ann@example.com", "ann"), (ann, "07700 900123", "900123"))
    tab = searcher.open_tab("/track-record")
    tab.click("Reviews")
    tab.type("Search reviews", search)
    tab.click("Brakes")
    tab.back()
    expect tab.value("Search reviews") == search and subjects(tab) == ["Brakes"]

    tab.click("Brakes")
    sign_out(tab)
    if each(false, true) {
      tab.click("Sign in")
      sign_in_by_form(tab, "bo", "a-password")
    }

    is_reloading = each(false, true)
    for is_back in [true, true, false, false] {
      if is_back { tab.back() } else { tab.forward() }
      if is_reloading { tab.reload() }
      check_forgotten(tab, part)
    }
  })
}

test "signing out clears the search in another tab too" {
  play(() => {
    _ = ann_with_a_review()
    owner = signed_in("owner")
    (searching, leaving) = (owner.open_tab("/"), owner.open_tab("/"))
    searching.type("Search reviews", "ann@example.com")
    expect subjects(searching) == ["Brakes"]
    sign_out(leaving)
    expect becomes_true(5s, () => searching.is_visible("Sign in"))
    check_forgotten(searching, "ann")
  })
}

test "a search is gone once its session has ended, whichever screen was open" {
  play(() => {
    (_, (pat, pat_id)) = (ann_with_a_review(), invited("pat", :owner))
    (tab, is_on_review) = (pat.open_tab("/"), each(false, true))
    tab.type("Search reviews", "ann@example.com")
    expect subjects(tab) == ["Brakes"]
    if is_on_review { tab.click("Brakes") }
    signed_in("owner").send(Server.people.set_disabled(pat_id, true))
    expect becomes_true(5s, () => tab.is_visible("Sign in"))
    if is_on_review { tab.back() }
    check_forgotten(tab, "ann")

    tab.press_in("Search reviews", "x")
    expect tab.address() == "/?search=x"
  })
}

test "an owner pages through a search that's in neither page's address" {
  play(() => {
    twelve_reviews()
    tab = signed_in("owner").open_tab("/")
    tab.type("Search reviews", "@example.com")
    expect subjects(tab) == ["12", "11", "10", "9", "8", "7", "6", "5", "4", "3"]
      and not tab.address().contains("example")
    tab.click("Older reviews")
    expect subjects(tab) == ["2", "1"] and not tab.address().contains("example")
    expect tab.value("Search reviews") == "@example.com" and not tab.is_visible("Older reviews")
  })
}

test "while a private search's results are late, the list stays for typing but not after Back" {
  play(() => {
    _ = ann_with_a_review()
    tab = signed_in("owner").open_tab("/")
    tab.set_network(:late_request(2s), only: "ann@example.com")
    tab.type("Search reviews", "ann@example.com")
    expect subjects(tab) == ["Chain", "Brakes"]
    expect becomes_true(10s, () => subjects(tab) == ["Brakes"])

    tab.set_network(:ok)
    tab.click("Brakes")
    tab.set_network(:late_request(2s), only: "ann@example.com")
    tab.back()
    expect consistently(10s, () => not subjects(tab).has("Chain"))
    expect tab.value("Search reviews") == "ann@example.com" and subjects(tab) == ["Brakes"]
  })
}

test "a reload clears an owner's search, and keeps the filter" {
  play(() => {
    _ = post_review(joined("ann"), 1, subject: "Brakes")
    _ = post_review(joined("bo"), 4, subject: "Chain")
    tab = signed_in("owner").open_tab("/")
    tab.type("Search reviews", "ann@example.com")
    tab.click("Still open")
    tab.reload()
    expect tab.value("Search reviews") == "" and subjects(tab) == ["Brakes"]
    expect tab.texts(css("[role=tab][aria-selected=true]")) == ["Still open"]
    tab.click("All")
    expect subjects(tab) == ["Chain", "Brakes"]
  })
}

test "a visitor's search is in the address, and that link works for everyone" {
  play(() => {
    ann = ann_with_a_review()
    tab = open_tab("/")
    tab.type("Search reviews", "brakes")
    tab.reload()
    expect tab.address() == "/?search=brakes"
    for reader in [tab, signed_in("owner").open_tab(tab.address()), ann.open_tab(tab.address())] {
      expect reader.value("Search reviews") == "brakes" and subjects(reader) == ["Brakes"]
    }
  })
}

// ## Any steps at all

type Move =
  | search_all
  | search_some
  | clear
  | filter
  | older
  | newest
  | open_review
  | front_page
  | back
  | forward

type Moves = List<Move> where it.size <= 12

// Both searches have this in them, and no address has it otherwise.
const typed = "FINE"

fn make(move: Move, tab: BrowserTab) {
  is_listing = tab.is_visible("Search reviews")
  match move {
    :search_all if is_listing => tab.type("Search reviews", typed)
    :search_some if is_listing => tab.type("Search reviews", "cy1 {typed}")
    :clear if is_listing => tab.type("Search reviews", "")
    :filter if is_listing => tab.click("Still open")
    :older if tab.is_visible("Older reviews") => tab.click("Older reviews")
    :newest if tab.is_visible("Newest reviews") => tab.click("Newest reviews")
    :open_review if is_listing and not subjects(tab).is_empty() =>
      tab.click(css(".story:first-child h3 a"))
    :front_page => tab.click(css(".brand"))
    :back => tab.back()
    :forward => tab.forward()
    else => {}
  }
}

fn shown(tab: BrowserTab) -> (Text, List<Text>) {
  (if tab.is_visible("Search reviews") { tab.value("Search reviews") } else { "" }, subjects(tab))
}

fn check_no_trace(tab: BrowserTab) {
  expect not tab.address().contains(typed) and not tab.title().contains(typed)
  for area in TabStorageArea.all {
    for name in tab.stored_keys(area) { expect tab.stored(area, name)?.contains(typed) != true }
  }
}

test "someone who is signed in gets around just as a visitor does, but leaves no trace" (
  moves: Moves,
  is_owner: Bool,
  is_from_link: Bool,
) {
  set_time_limit(5m)
  play(() => {
    twelve_reviews()
    start = if is_from_link { "/?search=cy" } else { "/" }
    tab = signed_in(if is_owner { "owner" } else { "cy0" }).open_tab(start)
    visitor = open_tab(start)
    var behind = 0, ahead = 0  // steps of the history
    for move in moves {
      if (move is :back and behind == 0) or (move is :forward and ahead == 0) { continue }
      was_at = visitor.address()
      make(move, tab)
      make(move, visitor)
      (behind, ahead) = match move {
        :back => (behind - 1, ahead + 1)
        :forward => (behind + 1, ahead - 1)
        :search_all | :search_some | :clear | :filter => (behind, ahead)
        else => (if visitor.address() == was_at { behind } else { behind + 1 }, 0)
      }

      expect shown(tab) == shown(visitor)
      check_no_trace(tab)
    }

    sign_out(tab)
    for _ in 0..behind {
      tab.back()
      expect not tab.screen().contains(typed)
      check_no_trace(tab)
    }
  })
}
