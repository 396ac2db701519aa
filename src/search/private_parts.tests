// Finding a review by its private parts, and who may.
import calls { Edit }
import tasks
import test_tabs { css }
import server/scenarios { TestClient, anonymous, becomes_true }
import ../contacts
import ../feed
import ../helpers/accounts { invited, joined, signed_in }
import ../helpers/reviews {
  answering, found_by, leaving_contact, post_review, rating_again, subjects, withdrawing,
}
import ../main { play }
import ../people
import ../state { Subject }

with scenarios

data Shop { owner: TestClient, ann: TestClient, bo: TestClient, brakes: Text, chain: Text }

fn three_reviews() -> Shop {
  (ann, bo) = (joined("Ann", "ann.lee@example.com"), joined("Bo", "bo@post.example"))
  brakes = post_review(ann, 1, subject: "Brakes", words: "They squeal.")
  _ = ann.send(leaving_contact(brakes, "(07700) 900-123, after six"))
  chain = post_review(bo, 2, subject: "Chain", words: "It slips. Job 55-81.")
  _ = bo.send(leaving_contact(chain, "07700900456"))
  _ = post_review(ann, 5, "2027-02-05", subject: "Gears", words: "Smooth now.")
  Shop { owner: signed_in("owner"), ann, bo, brakes, chain }
}

test "an owner finds a review by its contact details" {
  play(() => {
    owner = three_reviews().owner
    for search in ["900-123", "SIX", "(", "six squeal"] {
      expect found_by(owner, search) == "Brakes"
    }

    expect found_by(owner, "07700") == "Chain Brakes"
    expect found_by(owner, "six gears") == ""
  })
}

test "a number matches contact details however either is spaced" {
  play(() => {
    owner = three_reviews().owner
    for search in ["07700900123", "900123 squeal", "+900123"] {
      expect found_by(owner, search) == "Brakes"
    }

    for search in ["07700 900 456", "(07700)900-456"] { expect found_by(owner, search) == "Chain" }
    for search in ["900123 gears", "900123 900456", "+447700900123", "+", "900123x", "07700123"] {
      expect found_by(owner, search) == ""
    }
  })
}

test "a pasted number is found, whatever is between its halves" {
  play(() => {
    (ann, owner) = (joined("Ann", "ann@example.com"), signed_in("owner"))
    id = post_review(ann, 1, subject: "Brakes", words: "They squeal.")
    _ = ann.send(leaving_contact(id, "07700 900123"))
    for between in "\u{2007}\u{2009}\u{2003}\u{200b}\u{2060}\u{feff}\u{2015}".chars {
      (right, wrong) = ("07700{between}900123", "07700{between}900124")
      expect found_by(owner, right) == "Brakes" and found_by(owner, wrong) == ""
      expect found_by(anonymous(), right) == "" and found_by(anonymous(), wrong) == ""
    }
  })
}

test "in any other part, a number has to be spaced as it was written" {
  play(() => {
    owner = three_reviews().owner
    expect found_by(owner, "55-81") == "Chain" and found_by(owner, "5581") == ""
    _ = post_review(joined("Cy", "cy.24.68@example.com"), 4, subject: "Bell", words: "Loud.")
    expect found_by(owner, "24.68") == "Bell" and found_by(owner, "2468") == ""
  })
}

test "an address finds each of its customer's reviews once" {
  play(() => {
    owner = three_reviews().owner
    for search in ["Ann.Lee@example.com", "ann"] {
      expect found_by(owner, search) == "Gears Brakes"
    }

    expect found_by(owner, "@post") == "Chain"
    for search in ["ann.lee@example.com squeal", "900123 ann.lee"] {
      expect found_by(owner, search) == "Brakes"
    }
  })
}

test "an owner finds an address by either spelling of its domain, whichever was saved" {
  play(() => {
    owner = three_reviews().owner
    jo = joined(
      "Jo",
      each("jo@xn--mller-kva.example", "jo@müller.example"),
      relayed_as: "jo@xn--mller-kva.example",
    )
    _ = post_review(jo, 3, subject: "Saddle", words: "It creaks.")
    for search in ["jo@müller.example", "MÜLLER", "jo@xn--mller-kva.example", "mller-kva"] {
      expect found_by(owner, search) == "Saddle"
      expect found_by(jo, search) == "" and found_by(anonymous(), search) == ""
    }
  })
}

test "a domain that begins with xn-- and spells nothing is found as it's saved" {
  play(() => {
    owner = three_reviews().owner
    email = each("jo@xn--0.example", "jo@xn--a.example", "jo@xn--99999999999999999999.example")
    _ = post_review(joined("Jo", email), 3, subject: "Saddle", words: "It creaks.")
    expect found_by(owner, email) == "Saddle" and found_by(owner, "@post") == "Chain"
    expect found_by(owner, "müller") == "" and found_by(anonymous(), "creaks") == "Saddle"
  })
}

test "details are searched only as they read now" {
  play(() => {
    Shop { owner, ann, bo, brakes, chain } = three_reviews()
    _ = ann.send(Server.contacts.set(brakes, Edit.of("(07700) 900-123, after six", "01632 960001")))
    expect found_by(owner, "900123") == "" and found_by(owner, "01632960001") == "Brakes"

    _ = ann.send(Server.contacts.set(brakes, Edit.of("01632 960001", "")))
    expect found_by(owner, "900123") == "" and found_by(owner, "01632960001") == ""
    expect found_by(owner, "ann.lee@example.com") == "Gears Brakes"

    bo.send(withdrawing(chain))
    expect found_by(owner, "900456") == "" and found_by(owner, "bo@post.example") == ""
  })
}

test "the filters narrow a search of contact details, and the figures stay whole" with test_tabs {
  play(() => {
    Shop { owner, bo, chain, .. } = three_reviews()
    owner.send(answering(chain, :refund))
    bo.send(rating_again(chain, 5))
    tab = owner.open_tab("/")
    tab.type("Search reviews", "07700")
    filters: List<(Str, List<Text>)> = [
      ("Won back", ["Chain"]),
      ("Still open", ["Brakes"]),
      ("Not won back", []),
    ]

    for (filter, found) in filters {
      tab.click(filter)
      expect subjects(tab) == found
      expect tab.texts(css(".figure")) == ["2.7", "3.7", "1 of 2"]
      expect tab.texts(css(".promises h2")) == ["Promises kept: 0 of 1"]
    }
  })
}

test "twelve reviews with the same number take two pages" with test_tabs {
  play(() => {
    owner = three_reviews().owner
    for number in 1..=12 {
      customer = joined("Cy", "cy{number}@example.com")
      subject = Subject.of("{number}") else panic("that's short enough")
      id = post_review(customer, 4, subject: subject, words: "Fine.")
      _ = customer.send(leaving_contact(id, "020 7946 0000"))
    }

    // A plus sign means something in a link, too.
    (tab, search) = (owner.open_tab("/"), each("02079460000", "(020)+79460000"))
    tab.type("Search reviews", search)
    expect subjects(tab) == ["12", "11", "10", "9", "8", "7", "6", "5", "4", "3"]
    tab.click("Older reviews")
    expect subjects(tab) == ["2", "1"] and not tab.is_visible("Older reviews")
    expect tab.value("Search reviews") == search
  })
}

test "an open search follows a change of details at once" with test_tabs {
  play(() => {
    Shop { owner, bo, chain, .. } = three_reviews()
    tabs = [owner, bo, anonymous()].map(searcher => searcher.open_tab("/?search=six"))
    _ = bo.send(Server.contacts.set(chain, Edit.of("07700900456", "Before six")))
    expect becomes_true(500ms, () => tabs.map(subjects) == [["Chain", "Brakes"], ["Chain"], []])
  })
}

// ## Who may

test "a customer searches only their own contact details, and a visitor nobody's" {
  play(() => {
    Shop { ann, bo, .. } = three_reviews()
    expect found_by(ann, "07700") == "Brakes" and found_by(bo, "07700") == "Chain"
    expect found_by(anonymous(), "07700") == ""
    for outsider in [bo, anonymous()] {
      expect found_by(outsider, "squeal") == "Brakes" and found_by(outsider, "squeal six") == ""
      expect found_by(outsider, "07700900123") == ""
    }
  })
}

test "only an owner searches addresses" {
  play(() => {
    Shop { ann, bo, .. } = three_reviews()
    for searcher in [ann, bo, anonymous()] {
      expect found_by(searcher, "ann") == "Gears Brakes"
      for search in ["ann.lee@example.com", "@", "ann lee"] {
        expect found_by(searcher, search) == ""
      }
    }
  })
}

test "an address in someone else's contact details is found only by them and the owners" {
  play(() => {
    (ann, bo, address) = (joined("ann"), joined("bo"), "ann@example.com")
    _ = post_review(ann, 3, subject: "Brakes")
    _ = bo.send(leaving_contact(post_review(bo, 3, subject: "Chain"), "Ask ann@example.com"))
    expect found_by(signed_in("owner"), address) == "Chain Brakes"
    expect found_by(bo, address) == "Chain"
    expect found_by(ann, address) == "" and found_by(anonymous(), address) == ""
  })
}

test "a review that's found by a private part is sent just as a visitor gets it" {
  play(() => {
    expect three_reviews().owner.send(Server.feed.list(:everything, "six ann.lee", ""))
      == anonymous().send(Server.feed.list(:everything, "squeal", ""))
  })
}

test "an open search loses its private matches when its owner is demoted or disabled"
    with test_tabs {
  play(() => {
    (shop, (pat, pat_id)) = (three_reviews(), invited("pat", :owner))
    tab = pat.open_tab("/?search=07700")
    expect subjects(tab) == ["Chain", "Brakes"]
    shop.owner.send(
      each(Server.people.set_role(pat_id, :customer), Server.people.set_disabled(pat_id, true))
    )

    expect found_by(pat, "07700") == ""
    expect becomes_true(5s, () => subjects(tab).is_empty())
  })
}

test "people who search at once, as details change, each get only their own matches" {
  play(() => {
    Shop { owner, ann, bo, chain, .. } = three_reviews()
    searchers = [owner, ann, anonymous()]
    change = Server.contacts.set(chain, Edit.of("07700900456", "07700 900 789"))
    replies = simulate(only: [], () => {
      tasks.map_index(4, i => if i < 3 {
        found_by(searchers[i], "07700900")
      } else {
        bo.send(change)
      })
    })

    expect replies == ["Chain Brakes", "Brakes", "", "07700 900 789"]
  })
}
