import test_tabs { open_tab }
import server/scenarios { anonymous, checkpoint }
import ./helpers/accounts { joined, sign_in_by_form }
import ./helpers/inbox { mailed_code }
import ./helpers/reviews { post_review, story }
import ./main { play }

test "signing in takes the right password, which its owner can change" with scenarios, test_tabs {
  play(() => {
    (_, tab) = (joined("ann"), open_tab("/sign-in"))
    sign_in_by_form(tab, "ann", "a-wrong-one")
    expect tab.is_visible("Those details don't match an account.")
    sign_in_by_form(tab, "ann", "a-password")
    expect tab.address() == "/"
    tab.click("Account menu")
    tab.click("Your account")
    tab.type("Current password", "a-password")
    tab.type("New password", "another-password")
    tab.click("Change password")
    expect tab.is_visible("Your password has been changed.")
  })
}

test "nobody joins without the code that was mailed to their address" with scenarios {
  play(() => {
    since = checkpoint()
    anonymous().send(Server.account.join("ann", "ann@example.com", "a-password", none))
    joining = Server.account.join("bo", "bo@example.com", "a-password", mailed_code("ann", since))
    expect anonymous().post_call(joining).contains("That code is wrong")
    expect anonymous().send(Server.account.sign_in("bo@example.com", "a-password")) fails _
  })
}

test "a customer changes the name that's shown with their reviews" with scenarios, test_tabs {
  play(() => {
    ann = joined("ann")
    (id, tab) = (post_review(ann, 1), ann.open_tab("/account"))
    tab.type("Name", "A. B.")
    tab.click("Change name")
    expect story(id).customer == "A. B."
  })
}

test "a sign-in link with a mangled review in it leads to the reviews" with scenarios, test_tabs {
  play(() => {
    (_, tab) = (joined("ann"), open_tab("/sign-in?review=" + each("..", "a/../b", "")))
    sign_in_by_form(tab, "ann", "a-password")
    expect tab.address() == "/"
  })
}
