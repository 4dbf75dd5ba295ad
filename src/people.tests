import test_tabs { css, open_tab }
import server/scenarios { anonymous, checkpoint }
import ./bench
import ./helpers { counts, exactly, id_of, invited, joined, mailed_code, nine_of_each, signed_in }
import ./main { play }
import ./page_helpers { cards, sign_in_by_form }
import ./people
import ./reset

test "an admin invites someone as a keeper, demotes them, and disables them"
    with scenarios, test_tabs {
  play(() => {
    (office, since) = (signed_in("admin").open_tab("/account"), checkpoint())
    office.click("People")
    office.type("Their name", "ann")
    office.type("Their email", "ann@example.com")
    office.type("Their role", "keeper")
    office.click("Invite")
    anonymous().send(Server.reset.set_password(mailed_code("ann", since), "a-password"))

    ann = signed_in("ann")
    expect ann.send(Server.people.list()).size == 2
    office.click("Make ann@example.com assembler")
    expect ann.send(Server.people.list()) fails e and e.kind is :forbidden
    office.click("Disable ann@example.com")
    expect ann.send(Server.people.list()) fails e and e.kind is :signed_out
  })
}

test "deleting an invitation takes it off the list, and ends its link" with scenarios, test_tabs {
  play(() => {
    (office, since) = (nine_of_each().open_tab("/people"), checkpoint())
    office.type("Their name", "Cy")
    office.type("Their email", "cy@example.com")
    office.click("Invite")
    code = mailed_code("cy", since)
    expect office.has_text(css(".list"), "Cy (cy@example.com)")
    office.click("Delete cy@example.com")
    expect not office.has_text(css(".list"), "cy@example.com")

    tab = open_tab("/reset#{code}", browser: "cy")
    tab.type("Password", "a-password")
    tab.click("Set password")
    expect tab.is_visible("This link has been used or has expired.")
    expect anonymous().send(Server.account.sign_in("cy@example.com", "a-password")) fails _
  })
}

test "a disabled assembler's order is still filled, and is on her bench once she's enabled"
    with scenarios, test_tabs {
  play(() => {
    (kim, ann) = (nine_of_each(), joined("Ann"))
    _ = ann.send(exactly(100))
    office = kim.open_tab("/people")
    office.click("Disable ann@example.com")
    expect ann.send(Server.bench.recent()) fails e and e.kind is :signed_out
    expect counts(kim)[3] == (100, 9, 1)
    kim.open_tab("/parts-room").click("Fill order 1")
    expect counts(kim)[3] == (100, 8, 0)

    office.click("Enable ann@example.com")
    tab = open_tab("/", browser: "ann's new one")
    sign_in_by_form(tab, "ann", "a-password")
    expect cards(tab) == ["L-1 | Filled | 100 | 100 µm, exact"] and tab.is_visible("Return order 1")
  })
}

test "a keeper can't give a role, or change their equals or an admin" with scenarios {
  play(() => {
    ((ann, _), _) = (invited("ann", :keeper), invited("bo", :keeper))
    inviting = Server.people.invite("cy", "cy@example.com", :keeper)
    expect ann.send(inviting) fails e and e.kind is :forbidden
    for person in ann.send(Server.people.list()) {
      expect ann.send(Server.people.set_disabled(person.id, true)) fails e and e.kind is :forbidden
    }
  })
}

test "an admin can disable another, even the first, but not themselves" with scenarios {
  play(() => {
    ((ann, ann_id), first) = (invited("ann", :admin), signed_in("admin"))
    ann.send(Server.people.set_disabled(id_of(ann, "admin"), true))
    expect first.send(Server.people.list()) fails e and e.kind is :signed_out
    expect ann.send(Server.people.set_disabled(ann_id, true)) fails e and e.kind is :forbidden
  })
}

test "a person's name needs no letter or digit" with scenarios {
  play(() => {
    admin = signed_in("admin")
    admin.send(Server.people.invite("---", "ann@example.com", :assembler))
    expect admin.send(Server.people.list()).any(person => person.name == "---")
  })
}
