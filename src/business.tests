import test_tabs { css, open_tab }
import server/scenarios
import ./helpers/accounts { joined, signed_in }
import ./main { play }

with scenarios

test "the owner describes the business, and visitors read that" with test_tabs {
  play(() => {
    office = signed_in("owner").open_tab("/business")
    office.type("Name", "Spoke & Sprocket")
    office.type("What you do", "Bicycle repairs.")
    office.click("Save")
    expect office.address() == "/"

    visitor = open_tab("/")
    expect visitor.texts(css("h1")) == ["Spoke & Sprocket"]
    expect visitor.is_visible("Bicycle repairs.")
  })
}

test "a customer can't describe the business" with test_tabs {
  play(() => {
    ann = joined("ann")
    expect ann.open_tab("/business").is_visible("Only the owner can change this.")
    change = Edit.of(Profile(Business {}), Profile { name: "Crooks", about: "" })
    expect ann.send(Server.business.describe(change)) fails e and e.kind is :forbidden
  })
}
