// Where a search is kept, and what's left of it for the next person at the same browser.
import test_tabs { BrowserTab, open_tab }
import server/scenarios { TestClient }
import ./account { joined, sign_in_by_form, signed_in }
import ./contacts { leaving_contact }
import ./main { play }
import ./search { reviewed, subjects }
import ./state { Subject }

with scenarios, test_tabs

fn ann_with_a_review() -> TestClient {
  ann = joined("ann")
  _ = ann.send(leaving_contact(reviewed(ann, "Brakes", 1, "They squeal."), "07700 900123"))
  _ = reviewed(joined("bo"), "Chain", 2, "It slips.")
  ann
}

// Twelve reviews, named by their numbers, from customers at example.com.
fn twelve_reviews() {
  for name in 0..3 {
    customer = joined("cy{name}")
    for stars in 1..=4 {
      subject = Subject.of("{name * 4 + stars}") else panic("that's short enough")
      _ = reviewed(customer, subject, stars, "Fine.")
    }
  }
}

fn sign_out(tab: BrowserTab) {
  tab.click("Account menu")
  tab.click("Sign out")
}

fn check_forgotten(tab: BrowserTab, part: Str) {
  expect not tab.address().contains(part)
  if tab.is_visible("Search reviews") {
    expect tab.value("Search reviews") == "" and subjects(tab) == "Chain Brakes"
  }
}

test "a search is there after Back from a review, and gone after signing out" {
  play(() => {
    ann = ann_with_a_review()
    (searcher, search, part) =
      each((signed_in("owner"), "ann@example.com", "ann"), (ann, "07700 900123", "900123"))
    tab = searcher.open_tab("/")
    tab.type("Search reviews", search)
    tab.click("Brakes")
    tab.back()
    expect tab.value("Search reviews") == search and subjects(tab) == "Brakes"

    tab.click("Brakes")
    sign_out(tab)
    if each(false, true) {
      tab.click("Sign in")
      sign_in_by_form(tab, "bo", "a-password")
    }

    is_reloading = each(false, true)
    for is_back in [true, true, true, false, false, false] {
      if is_back { tab.back() } else { tab.forward() }
      if is_reloading { tab.reload() }
      check_forgotten(tab, part)
    }
  })
}

test "an owner pages through a search that's in neither page's address" {
  play(() => {
    twelve_reviews()
    tab = signed_in("owner").open_tab("/")
    tab.type("Search reviews", "@example.com")
    expect subjects(tab) == "12 11 10 9 8 7 6 5 4 3" and not tab.address().contains("example")
    tab.click("Older reviews")
    expect subjects(tab) == "2 1" and not tab.address().contains("example")
    expect tab.value("Search reviews") == "@example.com" and not tab.is_visible("Older reviews")
  })
}

test "a visitor's search is in the address, and that link works for everyone" {
  play(() => {
    ann = ann_with_a_review()
    tab = open_tab("/")
    tab.type("Search reviews", "brakes")
    tab.reload()
    expect tab.address() == "/?search=brakes"
    for reader in [tab, signed_in("owner").open_tab(tab.address()), ann.open_tab(tab.address())] {
      expect reader.value("Search reviews") == "brakes" and subjects(reader) == "Brakes"
    }
  })
}
