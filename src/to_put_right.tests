import test_tabs { BrowserTab, css, open_tab }
import server/scenarios { anonymous, wait }
import ./helpers/accounts { joined, signed_in }
import ./helpers/follow_up { owed_to, promised, reporting, standing_now }
import ./helpers/reviews { answering_by, leaving_contact, post_review }
import ./main { play }

with scenarios, test_tabs

fn count_on(office: BrowserTab) -> List<Text> {
  office.texts(css("a[href='/to-put-right'] .badge"))
}

test "a row is there until it's marked, and comes back if it wasn't received" {
  play(() => {
    ann = joined("ann")
    id = promised(ann)
    _ = ann.send(leaving_contact(id, "555 0142"))
    office = signed_in("owner").open_tab("/to-put-right")
    for shown in ["Promised", "Not received"] {
      expect office.texts(css("tbody td"))
        == ["Brakes Refund", "ann 555 0142", "Mar 8, 2027", shown, "Mark done"]
      expect count_on(office) == ["1"]
      office.click("Mark done: Brakes, for ann")
      office.click("Mark it done")
      expect office.is_visible("Nothing to put right") and count_on(office).is_empty()
      ann.send(reporting(id, :not_received))
      wait(5s)
    }

    office.click("Brakes")
    expect office.address() == "/reviews/{id}"
  })
}

test "the earliest due is first, and then the earliest answered, and each button marks its own row" {
  play(() => {
    (kim, jo, owner) =
      (post_review(joined("kim"), 1), post_review(joined("jo"), 1), signed_in("owner"))
    for id in [jo, kim] { owner.send(answering_by(id, :redo, "2027-04-02")) }
    _ = promised(joined("zed"), due: "2027-03-20")
    office = owner.open_tab("/to-put-right")
    expect office.texts(css(".customer span")) == ["zed", "jo", "kim"]
    expect office.is_visible("No contact details")

    office.click("Mark done: Brakes, for jo")
    office.click("Mark it done")
    expect owed_to() == ["zed", "kim"] and standing_now(jo) == :said_done
  })
}

test "only an owner has the list, its link or its count" {
  play(() => {
    ann = joined("ann")
    _ = promised(ann)
    expect anonymous().send(Server.to_put_right.list()) fails e and e.kind is :signed_out
    expect ann.open_tab("/to-put-right").is_visible("Only an owner can see what's to be put right.")
    for other in [ann, anonymous()] {
      expect other.send(Server.to_put_right.count()) == 0
      expect not other.open_tab("/").is_visible("To put right")
    }
  })
}
