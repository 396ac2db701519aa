// Saved data may hold what an earlier release allowed and this one doesn't. These scenes save such
// things as that release would have, and then start this one on them.
import test_tabs { css, open_tab }
import time
import server/members
import server/password_reset
import server/private_rows { Private }
import server/rules
import server/saved_state { Tx }
import server/scenarios { Checkpoint, anonymous, checkpoint, kill, main_host, start, wait }
import server/store
import ./account
import ./helpers/accounts {
  choose, id_of, invited, joined, link_works, names_on_people, offers, send_invitation, signed_in,
  signs_in_as_owner,
}
import ./helpers/dates { day_of }
import ./helpers/follow_up { marking, owed_to, promises_kept, reporting }
import ./helpers/inbox { mailed_code }
import ./helpers/reviews { answering, found_by, newest_stories, number_of, rating_again }
import ./main { set_stage }
import ./people
import ./reset
import ./roles { Role }
import ./state {
  Answer, Business, Contact, ContactDetails, Rating, Remedy, Review, ReviewIndexes, Stars, Subject,
  UserName, Visit, Words,
}

with scenarios

fn play_unstarted(scene: fn()) { set_stage(false, scene) }

// It has no table of invitations or of promises, and none of today's rules.
type EarlierState {
  business: Business = Business {},
  names: store.Table<Text, UserName> = store.Table(),
  reviews: store.Table<Text, Review, store.InMemory, ReviewIndexes> = store.Table(),
  contacts: store.Table<Text, Private<Contact>> = store.Table(),
  owners_told_at: store.Table<Text, Moment> = store.Table(),
}

EarlierState is store.Tables

EarlierState is saved_state.Stored {
  keeps_members = true
  keeps_jobs = true

  fn rules(_before: EarlierState, _after: EarlierState, edit _tx: Tx) {}
}

const earlier = saved_state.Database<EarlierState>.new()

data EarlierAccount {
  mailbox: Text,
  domain: Text = "example.com",
  role: Role = :customer,
  is_invited: Bool = false,
  is_disabled: Bool = false,
  name: UserName? = none,        // if it isn't their mailbox
  review_text: Subject? = none,  // both the subject and the words of a review
  stars: Stars = 2,
  offered: Remedy? = none,  // in the answer to that review
}

fn invitee(mailbox: Str, role: Role) -> EarlierAccount {
  EarlierAccount { mailbox, role, is_invited: true }
}

// The mail to any invitees follows the checkpoint that this returns.
fn start_on(accounts: [EarlierAccount], business: Business = Business {}) -> Checkpoint {
  main_host().run_function(() => {
    with saved_state.Store = earlier.open_in("data", state.store_options) {
      for account in accounts { _ = account.save() }
      earlier.change(rules.no_caller(), (db, _) => { db.business = business })
      earlier.close()
    }
  })

  since = checkpoint()
  start([])
  since
}

// Returns their id.
fn EarlierAccount.save(self) -> Text {
  email: Text = "{@mailbox}@{@domain}"
  (password, permission) = (members.hash_password("a-password", earlier), members.allowed_by_app())
  earlier.change(rules.no_caller(), (db, tx) => {
    id = if @is_invited {
      copy password_reset.invite(edit tx, email, permission, earlier).id
    } else {
      member = members.add_account(edit tx, email, password, earlier)
      members.confirm_address(edit tx, member.id, email, permission, earlier)
      copy member.id
    }

    members.set_role(edit tx, id, @role.rank(), permission, earlier)
    if @is_disabled { members.disable(edit tx, id, permission, earlier) }
    db.names.put(id, @name else @mailbox)
    if @review_text is some(text) {
      visit = Visit { subject: text, day: time.date(tx.now) }
      first = Rating { stars: @stars, words: text, given_at: tx.now }
      answer = @offered.map(remedy => Answer {
        owner_id: "olga",
        remedy,
        words: "Sorry.",
        given_at: tx.now,
      })

      db.reviews.insert(tx.new_id(), Review { customer_id: id, visit, first, answer })
    }

    id
  })
}

test "an invitation with no known sender works while no owner is removed" {
  play_unstarted(() => {
    jo = EarlierAccount { mailbox: "jo", is_disabled: true }
    hal = EarlierAccount { ..invitee("hal", :owner), is_disabled: true }
    code = mailed_code("dee", start_on([jo, hal, invitee("dee", :customer)]))
    owner = signed_in("owner")
    owner.send(Server.people.set_role(id_of(owner, "jo"), :customer))  // Neither was an owner.
    wait(24h * 6)
    expect link_works(code)
    wait(24h * 2)
    expect not signs_in_as_owner("dee")
    expect names_on_people() == ["Owner", "dee", "jo"]
  })
}

test "an invitation with no known sender ends when any owner is disabled or demoted" {
  play_unstarted(() => {
    code = mailed_code("dee", start_on([invitee("dee", :customer), invitee("hal", :owner)]))
    (_, bob_id) = invited("bob", :owner)
    expect names_on_people() == ["Owner", "bob", "dee", "hal"]
    signed_in("owner").send(
      each(Server.people.set_disabled(bob_id, true), Server.people.set_role(bob_id, :customer))
    )

    expect names_on_people() == ["Owner", "bob"] and not link_works(code)
  })
}

test "an invitation with no known sender ends at once if an owner is already disabled" {
  play_unstarted(() => {
    bob = EarlierAccount { mailbox: "bob", role: :owner, is_disabled: true }
    _ = start_on([bob, invitee("dee", :customer)])
    expect names_on_people() == ["Owner", "bob"]
  })
}

test "an invitation of unknown age ends a week after the first start, despite a restart" {
  play_unstarted(() => {
    _ = start_on([invitee("dee", each(Role.customer, Role.owner))])
    wait(24h * 4)
    kill()
    start([])
    wait(24h * 3 - 1m)
    expect names_on_people() == ["Owner", "dee"]
    wait(2m)
    expect names_on_people() == ["Owner"]
    expect joined("dee").send(Server.account.me())?.is_owner == false
  })
}

test "an earlier invitation to be an owner has to be sent again, since its mail didn't say so" {
  play_unstarted(() => {
    code = mailed_code("hal", start_on([invitee("hal", :owner)]))
    expect anonymous().send(Server.reset.set_password(code, "a-password")) fails e
      and e.message == "This invitation is out of date. Ask an owner to send it again."
    expect anonymous().send(Server.account.sign_in("hal@example.com", "a-password")) fails _

    expect link_works(send_invitation(signed_in("owner"), "hal", :owner))
    expect signs_in_as_owner("hal")
  })
}

const unseen_ann = EarlierAccount { mailbox: "ann", name: "\u{3164}", review_text: "\u{200e}" }

fn figures() -> List<Text> { open_tab("/").texts(css(".figure")) }

test "a review that's all invisible text still counts, and can be answered and rated again"
    with test_tabs {
  play_unstarted(() => {
    _ = start_on([unseen_ann])
    was = copy newest_stories()[0]
    expect was.customer == "\u{3164}" and was.opening.first.words == "\u{200e}"
    expect figures() == ["2.0", "2.0", "0 of 1"]

    signed_in("owner").send(answering(was.opening.id))
    signed_in("ann").send(rating_again(was.opening.id, 5))
    expect figures() == ["2.0", "5.0", "1 of 1"] and newest_stories()[0].opening == was.opening
  })
}

test "saved invisible text can be left as it is, or replaced" with test_tabs {
  play_unstarted(() => {
    _ = start_on([unseen_ann], business: Business { name: "\u{2800}" })
    tab = signed_in("ann").open_tab("/reviews/{newest_stories()[0].opening.id}")
    tab.click("Change review")
    tab.click("1 star")
    tab.click("Save changes")
    expect newest_stories()[0].opening.first.stars == 1
    tab.click("Change review")
    tab.type("What happened?", "They squeak.")
    tab.click("Save changes")
    tab.visit("/account")
    tab.type("Name", "Ann")
    tab.click("Change name")
    expect newest_stories()[0].opening.first.words == "They squeak."
    expect newest_stories()[0].customer == "Ann"

    office = signed_in("owner").open_tab("/business")
    office.type("What you do", "Bicycle repairs.")
    office.click("Save")
    expect open_tab("/").is_visible("Bicycle repairs.")
  })
}

test "a customer who was disabled can be enabled, and then can't be disabled again" with test_tabs {
  play_unstarted(() => {
    _ = start_on([EarlierAccount { mailbox: "jo", is_disabled: true }])
    owner = signed_in("owner")
    office = owner.open_tab("/people")
    expect offers(office, "jo") == ["Enable"]
    choose(office, "jo", "Enable")
    expect signed_in("jo").send(Server.account.my_name()) == "jo"

    expect offers(office, "jo").is_empty()
    expect owner.send(Server.people.set_disabled(id_of(owner, "jo"), true)) fails e
      and e.kind is :forbidden
  })
}

test "an owner who has a review can't be disabled, and can rate again once demoted" with test_tabs {
  play_unstarted(() => {
    _ = start_on([EarlierAccount { mailbox: "cy", role: :owner, review_text: "Late." }])
    (owner, id) = (signed_in("owner"), copy newest_stories()[0].opening.id)
    expect offers(owner.open_tab("/people"), "cy") == ["Make customer"]
    expect owner.send(Server.people.set_disabled(id_of(owner, "cy"), true)) fails e
      and e.kind is :forbidden

    owner.send(Server.people.set_role(id_of(owner, "cy"), :customer))
    owner.send(answering(id))
    signed_in("cy").send(rating_again(id, 1))
  })
}

test "a refund that was offered before there were promises isn't one" with test_tabs {
  play_unstarted(() => {
    _ = start_on([
      EarlierAccount { mailbox: "ann", review_text: "Broken.", stars: 1, offered: :refund },
      EarlierAccount { mailbox: "bo", review_text: "Late." },
    ])

    (ann, owner, stories) = (signed_in("ann"), signed_in("owner"), newest_stories())
    expect figures() == ["1.5", "1.5", "0 of 2"] and promises_kept() == "" and owed_to().is_empty()
    expect stories[1].answer?.remedy == :refund and stories[1].promise is none
    (id, why) = (stories[1].opening.id, "This review has no promise.")
    expect owner.send(marking(id)) fails e and e.message == why
    expect ann.send(reporting(id, :received)) fails e and e.message == why
    expect number_of(ann) == 1

    owner.send(answering(stories[0].opening.id, :refund))
    expect promises_kept() == "Promises kept: 0 of 1"
  })
}

test "an owner who has a review can't mark its promise, or report on it until demoted"
    with test_tabs {
  play_unstarted(() => {
    _ = start_on([EarlierAccount { mailbox: "cy", role: :owner, review_text: "Late." }])
    (cy, owner, id) = (signed_in("cy"), signed_in("owner"), copy newest_stories()[0].opening.id)
    owner.send(answering(id))
    expect cy.send(marking(id)) fails e
      and e.message == "You can't mark the promise on your own review."
    expect cy.send(reporting(id, :received)) fails e
      and e.message == "An owner can't report on their own business."
    office = cy.open_tab("/to-put-right")
    expect office.count(css("tbody button")) == 0
    office.click("Late.")
    expect office.texts(css("main button")) == ["Save details"]

    owner.send(Server.people.set_role(id_of(owner, "cy"), :customer))
    signed_in("cy").send(reporting(id, :received))
  })
}

test "reviews that were already saved are found by their details and addresses" {
  play_unstarted(() => {
    ann = EarlierAccount { mailbox: "ann.lee", name: "Ann" }
    bo = EarlierAccount { mailbox: "bo", domain: "post.example", name: "Bo" }
    main_host().run_function(() => {
      with saved_state.Store = earlier.open_in("data", state.store_options) {
        (ann_id, bo_id) = (ann.save(), bo.save())
        save_review(ann_id, "Brakes", 1, "They squeal.", "(07700) 900-123, after six")
        save_review(bo_id, "Chain", 2, "It slips. Job 55-81.", "07700900456")
        save_review(ann_id, "Gears", 5, "Smooth now.", none)
        earlier.close()
      }
    })

    start([])
    if each(false, true) {
      kill()
      start([])
    }

    owner = signed_in("owner")
    for search in ["900-123", "07700900123", "SIX"] { expect found_by(owner, search) == "Brakes" }
    for search in ["07700 900 456", "(07700)900-456", "@post"] {
      expect found_by(owner, search) == "Chain"
    }

    for search in ["Ann.Lee@example.com", "ann"] {
      expect found_by(owner, search) == "Gears Brakes"
    }

    expect found_by(owner, "07700") == "Chain Brakes"
  })
}

test "an account that was already saved is found by either spelling of its domain" {
  play_unstarted(() => {
    _ = start_on([
      EarlierAccount { mailbox: "jo", domain: "xn--mller-kva.example", review_text: "Saddle" },
      EarlierAccount { mailbox: "jo", domain: "müller.example", review_text: "Bell" },
    ])

    for search in ["jo@müller.example", "jo@xn--mller-kva.example"] {
      expect found_by(signed_in("owner"), search) == "Bell Saddle"
    }
  })
}

fn save_review(
  customer_id: Str,
  subject: Subject,
  stars: Stars,
  words: Words,
  contact: ContactDetails?,
) {
  earlier.change(rules.no_caller(), (db, tx) => {
    (id, visit) = (tx.new_id(), Visit { subject, day: day_of("2027-02-0{stars}") })
    first = Rating { stars, words, given_at: tx.now }
    db.reviews.insert(id, Review { customer_id, visit, first })
    if contact is some(details) {
      db.contacts.put(id, Private(customer_id, Contact { details }))
    }
  })
}
