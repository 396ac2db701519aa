import test_tabs { css, open_tab }
import server/scenarios { kill, start }
import ./helpers/accounts { joined, signed_in }
import ./helpers/dates { wait_until }
import ./helpers/follow_up { marking, promised, promises_kept, reporting }
import ./helpers/reviews { answering, answering_by, post_review }
import ./main { play }

with scenarios, test_tabs

test "Promises kept is left out while there's none, or all are declined" {
  play(() => {
    expect promises_kept() == ""
    expect open_tab("/track-record").texts(css(".standings .count"))
      == ["0", "0", "0", "0", "0", "0"]
    dee = joined("dee")
    id = promised(dee)
    expect promises_kept() == "Promises kept: 0 of 1"
    dee.send(reporting(id, :no_thanks))
    expect not open_tab("/").has_text(css("main"), "Promises kept")
  })
}

test "eight promises are each counted once, before and after a restart" {
  play(() => {
    (eve, flo, gil, owner) = (joined("Eve"), joined("Flo"), joined("Gil"), signed_in("owner"))
    for day in ["2027-02-01", "2027-02-02"] {
      id = post_review(eve, 1, day)
      owner.send(answering(id))
      eve.send(reporting(id, :received))
    }

    flo.send(reporting(promised(flo), :no_thanks))
    (gils, hals) = (promised(gil, due: "2027-03-05"), promised(joined("Hal"), due: "2027-03-03"))
    _ = promised(joined("Ida"), due: "2027-03-04")
    kims = post_review(joined("Kim"), 1)
    _ = promised(joined("Jo"), due: "2027-03-20")
    owner.send(answering_by(kims, :redo, "2027-03-20"))
    owner.send(answering(post_review(joined("Lee"), 1), :explanation))
    wait_until("2027-03-06T13:00:00Z")
    owner.send(marking(hals))
    gil.send(reporting(gils, :not_received))
    wait_until("2027-03-10T09:00:00Z")
    if each(false, true) {
      kill()
      start([])
    }

    expect promises_kept() == "Promises kept: 2 of 7"
    tab = open_tab("/track-record")
    expect tab.texts(css(".standings dt"))
      == ["Kept", "Declined", "Not received", "Said to be done", "Overdue", "Promised"]
    expect tab.texts(css(".standings .count")) == ["2", "1", "1", "1", "1", "2"]
    expect tab.has_text(
      css("main"),
      "Each promise counts once, under the first of these that fits.",
    )

    office = owner.open_tab("/to-put-right")
    expect office.texts(css(".customer span")) == ["Ida", "Gil", "Jo", "Kim"]
    expect office.texts(css("nav .badge")) == ["4"]
  })
}
